.entry { flex: 1; min-width: 0 }

.song, .break { display: flex; align-items: center; gap: .75rem; min-height: 3.25rem; padding: .375rem .75rem; border: 1px solid var(--border); border-radius: var(--radius); background: var(--card) }
.song .titled { display: flex; flex: 1; flex-wrap: wrap; column-gap: .75rem }
.song strong { width: 100%; font-size: 1.0625rem }
.position { min-width: 1.25rem; color: var(--primary-text); font-weight: 700; text-align: center }
.position, .length { font-variant-numeric: tabular-nums }
.sitting-out { font-style: italic }

.break { margin-top: 1rem; border: 1px dashed var(--break); background: var(--break-tint) }
.break > :global(svg) { flex: none; width: 1.25rem; color: var(--break) }
.break .titled { flex: 1 }
.set-heading { margin: 1rem 0 .375rem; font-size: 1.125rem; break-after: avoid }
.set-heading small { margin-inline-start: .25rem; color: var(--muted-foreground); font-size: .875rem; font-weight: 400 }

.gap { margin: 0 0 0 1.3rem; padding: .375rem .75rem; border: 0; border-inline-start: 3px solid var(--success-mark); border-radius: 0; color: var(--muted-foreground); font-size: .8125rem }
summary { display: flex; align-items: center; gap: .75rem; min-height: 0; margin: 0; padding: 0; font-weight: 400 }
.pause { color: var(--success); font-size: .875rem }
.count { flex: 1; text-align: end; white-space: nowrap }
.change { display: flex; flex-wrap: wrap; align-items: center; gap: .125rem .5rem; margin: .375rem 0 0 }
.who { min-width: 5rem; color: var(--foreground); font-weight: 500 }
.silent { border-color: var(--silence); background: linear-gradient(to right, var(--silence-tint), transparent) }
.silent .pause { color: var(--silence) }

@media (max-width: 40rem) {
  .song, .break { gap: .5rem; padding-inline: .5rem }

  /* The leader's buttons go under the title, which has the first line to itself. */
  .song:has(> :global(button)) { display: grid; grid-template-columns: 1.75rem 1fr repeat(3, auto); gap: 0 }
  .song:has(> :global(button)) .position { grid-row: span 2; justify-self: start }
  .song:has(> :global(button)) .titled { grid-column: 2 / -1 }
  .song > :global(button:not(.icon)) { padding-inline: .5rem }
}
