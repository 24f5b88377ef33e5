.suggestion { display: flex; flex-wrap: wrap; align-items: start; gap: .75rem; padding: 1rem; border: 1px solid color-mix(in srgb, var(--primary) 35%, transparent); border-radius: var(--radius); background: color-mix(in srgb, var(--primary) 8%, var(--card)) }
.suggestion > :global(svg) { width: 1.375rem; height: 1.375rem; color: var(--primary-text) }
.titled { flex: 1 1 14rem; gap: .125rem }
strong { font-size: 1.0625rem }
p { margin: 0 }
.ticks { gap: .25rem 1.25rem; margin-top: .5rem; font-size: .875rem }

@media print {
  .suggestion { display: none }
}
