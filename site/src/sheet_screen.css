.others { gap: .25rem }
.others [aria-current] { background: var(--accent); color: var(--primary-text) }

/* This is read from a stand or from the floor, so it's larger than the other screens. */
.stage-sheet { width: 100%; max-width: 46rem; margin-inline: auto }
header { display: flex; flex-wrap: wrap; align-items: end; justify-content: space-between; gap: .5rem 1rem; padding-bottom: .75rem; border-bottom: 2px solid var(--foreground) }
ol { margin: 0; padding: 0; list-style: none }
li { margin: 0; break-inside: avoid }
li:not(:has(.mark, .set-start)) { border-bottom: 1px solid var(--border) }
p { margin: 0 }

.line { display: flex; align-items: center; gap: 1rem; padding-block: .625rem }
.line .titled { flex: 1 }
.line strong { font-size: 1.375rem; line-height: 1.25 }
.position { min-width: 1.75rem; color: var(--muted-foreground); font-size: 1.25rem; font-variant-numeric: tabular-nums; text-align: end }
.part { max-width: 45%; text-align: end }
.part :global(.badge) { height: auto; padding: .25rem .625rem; font-size: 1rem; white-space: normal }
.resting { color: var(--muted-foreground); font-style: italic }
.resting strong { font-weight: 400 }

.interval, .interval .position { color: var(--break) }
.set-start { display: flex; flex-wrap: wrap; align-items: baseline; justify-content: space-between; gap: 0 1rem; padding-block: 1rem .375rem; border-bottom: 2px solid var(--foreground); break-after: avoid }
.set-start h2 { margin: 0; font-size: 1.125rem }
li:has(.set-start) { break-after: avoid }

.mark { display: flex; align-items: center; gap: .75rem; margin-inline-start: 2.75rem; padding: .5rem .75rem; border: 1.5px dashed var(--muted-foreground); border-radius: var(--radius) }
.holds-up { border: 2px solid var(--silence); background: var(--silence-tint); color: var(--silence) }

@media screen and (max-width: 40rem) {
  .others { order: 1; width: 100% }
  .line { gap: .625rem }
  .line strong { font-size: 1.125rem }
  .mark { margin-inline-start: 0 }
}

@media print {
  .line { padding-block: .25rem }
  .line .titled, .mark div { display: flex; flex-wrap: wrap; align-items: baseline; column-gap: .75rem }
  .mark { padding-block: .125rem }
}
