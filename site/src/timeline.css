.timeline { margin: 1.5rem 0 0; padding: .75rem 1rem; border-radius: calc(var(--radius) * 1.5); background: var(--stage); color: var(--foreground); font-size: .75rem; print-color-adjust: exact }
.scroller { overflow-x: auto }
.lanes { display: grid; grid-template-columns: auto 1fr }
/* A name wraps, since cutting it short would lose its number. */
.lane-name { position: sticky; left: 0; z-index: 2; display: flex; align-items: center; max-width: 7rem; padding: .125rem .75rem .125rem 0; background: var(--stage); font-weight: 600; line-height: 1.2; overflow-wrap: anywhere }

.lane { position: relative; min-height: 2.125rem }
.lane > span { position: absolute; inset-block: .1875rem; overflow: hidden; border-radius: 3px; line-height: 1.75rem; text-indent: .375rem; text-overflow: ellipsis; white-space: nowrap }
.titles { color: var(--muted-foreground) }
.playing { background: var(--setup-tint); color: var(--setup-ink); box-shadow: inset 0 0 0 1px color-mix(in srgb, var(--setup-ink) 25%, transparent) }
.unknown { color: var(--warning); font-style: italic }
.out { border: 1px dashed var(--input) }
.hush { background: #e5484d }
.rest { background: var(--break-stripes); color: var(--foreground) }
.changing { background: var(--foreground) }
.lane > .hush { inset-block: 0; min-width: 1px; border-radius: 0 }
.lane > .rest { inset-block: 0; min-width: 2px; border-radius: 0; line-height: 2.125rem }
.lane > .changing { inset-block: calc(50% - 2px); z-index: 1 }

figcaption { display: flex; flex-wrap: wrap; justify-content: end; gap: .25rem 1.25rem; margin-top: .625rem; color: var(--muted-foreground); font-size: inherit }
figcaption span { display: flex; align-items: center; gap: .375rem }
i { width: 1rem; height: .75rem; border-radius: 2px }
i.changing { height: 4px }
