.parts > li { flex-wrap: wrap }
.parts .titled { flex: 1 1 11rem }
.missing strong::after { content: ""; display: inline-block; width: .5rem; height: .5rem; margin-inline-start: .5rem; border-radius: 50%; background: var(--warning) }

.choices { display: flex; flex: 0 1 auto; flex-flow: row wrap; gap: .375rem }
.choices button { width: auto; min-height: 2rem; padding-inline: .75rem; border-radius: 1rem; font-size: .8125rem }
.choices [aria-pressed=true] { background: var(--setup-tint, var(--accent)); color: var(--setup-ink, var(--foreground)); box-shadow: inset 0 0 0 1.5px currentColor }
.choices [aria-pressed=false] { background: none; box-shadow: inset 0 0 0 1px var(--border); color: var(--muted-foreground) }
.choices [aria-pressed=false]:hover { background: var(--muted) }

@media (max-width: 56rem) {
  .comes-first { order: -1 }
}
