.entry { flex: 1; min-width: 0 }

.song { display: flex; align-items: center; gap: .75rem; min-height: 3.25rem; padding: .375rem .75rem; border: 1px solid var(--border); border-radius: var(--radius); background: var(--card) }
.song .titled { flex: 1 }
.song strong { font-size: 1.0625rem }
.position { min-width: 1.25rem; color: var(--primary-text); font-weight: 700; text-align: center }
.position, .length { font-variant-numeric: tabular-nums }
.sitting-out { max-width: 35%; color: var(--muted-foreground); text-align: end }

.gap { display: grid; gap: .25rem; margin-inline-start: 1.3rem; padding: .375rem .75rem; border-inline-start: 3px solid var(--border); color: var(--muted-foreground); font-size: .8125rem }
.gap p { display: flex; align-items: center; gap: .125rem .5rem; margin: 0 }
.change { flex-wrap: wrap; padding-inline-start: 1.5rem }
.who { color: var(--foreground); font-weight: 500 }
.silent { padding-block: .5rem; border-color: var(--silence); background: linear-gradient(to right, var(--silence-tint), transparent) }
.silent .pause { color: var(--silence); font-size: .875rem }
