.band-bar { display: flex; flex-wrap: wrap; align-items: center; gap: 0 2rem; margin-block: -.75rem 1.75rem; border-bottom: 1px solid var(--border) }
strong { font-size: 1.125rem; overflow-wrap: anywhere }
nav { display: flex; gap: 1.5rem }
a { display: flex; align-items: center; gap: .4rem; margin-bottom: -1px; padding-block: .75rem; border-bottom: 2px solid transparent; color: var(--muted-foreground); font-weight: 500; text-decoration: none; white-space: nowrap }
a:hover { color: var(--foreground) }
a[aria-current] { border-color: var(--primary); color: var(--primary-text) }

@media (max-width: 40rem) {
  nav { width: 100%; justify-content: space-between; gap: .5rem }
}

@media (max-width: 24rem) {
  a :global(svg) { display: none }
}

@media print {
  .band-bar { display: none }
}
