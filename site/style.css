@import "stet/look";

/* The build works out the page's colors from this one. `stet doc PAGE-PARTS.look` has the other settings, and the classes. */
@palette { color: #6d3fd1; gray: warm }

:root {
  --stage: #191527;

  /* Red means silence on every screen. */
  --silence: light-dark(#c2261c, #ff8a7a);
  --silence-tint: light-dark(#fdece9, #3a1a17);

  /* Teal means a break. */
  --break: light-dark(#0f766e, #5eead4);
  --break-tint: light-dark(#e6f6f3, #12302d);
  --break-stripes: repeating-linear-gradient(135deg, #0f766e 0 4px, #115e59 4px 8px);
}
.silence { color: var(--silence) }

/* A setup's colors, for the things other than badges that wear them. */
.hue-1 { --setup-tint: var(--tint-1); --setup-ink: var(--ink-1) }
.hue-2 { --setup-tint: var(--tint-2); --setup-ink: var(--ink-2) }
.hue-3 { --setup-tint: var(--tint-3); --setup-ink: var(--ink-3) }
.hue-4 { --setup-tint: var(--tint-4); --setup-ink: var(--ink-4) }
.hue-5 { --setup-tint: var(--tint-5); --setup-ink: var(--ink-5) }
.hue-6 { --setup-tint: var(--tint-6); --setup-ink: var(--ink-6) }

.running-order { display: grid; gap: 0; margin: 0; padding: 0; list-style: none }
.running-order > li { align-items: end; margin: 0; padding: 0; border: 0; background: var(--background) }
.running-order > li > button { margin-bottom: .625rem }
.running-order > li:has(> .entry > .break) { align-items: start }
.running-order > li:has(> .entry > .break) > button { margin-top: 1.625rem }
.editable-order > .set-heading { padding-inline-start: 2.25rem }
.recounting :is(.gap, .set-heading small) { opacity: .35 }
.order-toolbar { display: flex; flex-wrap: wrap; gap: .5rem }
.order-toolbar > div { flex: 1 }
.order-toolbar:has(> select) > div { flex-basis: 19rem }
.order-toolbar > select { width: auto }
.order-toolbar input { width: 100% }

/* At the top, it holds still as a search shortens its list, and is clear of a phone's keyboard. */
.swap { margin-top: 8vh }
.swap input { width: 100% }
.swap [role=listbox] { max-height: 50dvh; overflow-y: auto }
.swap [role=option] { padding-block: .25rem; white-space: normal }
.swap .titled { flex: 1 }
.swap .badge { flex: none }

.shell > header > .brand { margin-inline: 0 auto }
main.narrow:has(.welcome) { max-width: 72rem }
.sign-in { width: 100%; max-width: 24rem; margin-inline: auto }
.signed-out { visibility: hidden }
.sign-in-again { width: 26rem; border: 0; background: none; box-shadow: none }
.sign-in-again[open] { display: grid; gap: 1rem }
.sign-in-again > .row { order: -1 }
.sign-in-again::backdrop { background: var(--background) }
fieldset[name=code] { display: contents }

.floating-notices { position: fixed; inset: auto 1rem 1rem; z-index: 10; max-width: 36rem; margin-inline: auto; white-space: pre-line }

.list > li { align-items: center }
.short-form { max-width: 32rem }

.tiles { display: grid; grid-template-columns: repeat(auto-fill, minmax(min(19rem, 100%), 1fr)); gap: 1rem; padding: 0; list-style: none }
.tile { position: relative; display: flex; flex-direction: column; gap: .5rem; margin: 0; overflow-wrap: anywhere }
.tile > * { margin: 0 }
.tile :is(h2, h3) { font-size: 1.125rem }
.tile:hover { border-color: var(--primary) }
.tile :is(h2, h3) a { color: inherit; text-decoration: none }
.tile :is(h2, h3) a::after { content: ""; position: absolute; inset: 0 }

/* A main column, and a narrower one that drops below it on a small screen. */
.with-side { display: grid; grid-template-columns: minmax(0, 1fr) 21rem; gap: 2rem; margin-top: 1.5rem; align-items: start }
@media (max-width: 56rem) {
  .with-side { grid-template-columns: minmax(0, 1fr) }
}

/* A form whose fields and button share a line. */
.field-row { display: flex; flex-flow: row wrap; align-items: start; gap: .75rem; max-width: none }
.field-row > div { flex: 1 1 9rem }
.field-row > button { margin-top: 1.65rem }

/* A title with a line of small print under it. */
.titled { display: grid; min-width: 0; overflow-wrap: anywhere }
.titled small:empty { display: none }
.titled small { color: var(--muted-foreground); font-weight: 400 }

/* These hold names that people have typed, which may have nowhere to break. */
hgroup, dialog, .empty, .alert, .stats dd, .pause, .who, .waits strong, .summary, .mark { overflow-wrap: anywhere }
.others .button, .choices button, :is(.setups, .part) .badge { max-width: 100%; height: auto; white-space: normal; overflow-wrap: anywhere }

/* An initial and a player's number, which stays on the right even after a Hebrew letter. */
.avatar.numbered { unicode-bidi: bidi-override }

/* A dialog may be drawn inside a table's cell, and would inherit from that. */
dialog { text-align: start; white-space: normal }

/* A show in miniature. */
.strip { display: flex; gap: 1px; height: 1.25rem; margin-block: .25rem; overflow: hidden; border-radius: 4px; background: var(--secondary) }
.strip i { background: color-mix(in srgb, var(--primary) 40%, var(--card)) }
.strip .hush { background: var(--silence) }
.strip .rest { min-width: 2px; background: var(--break-stripes) }

.row-buttons { display: flex; justify-content: end }
.row-buttons > button { margin-inline: 0 }

@media print {
  .shell > header, .floating-notices, .sheet-tools, .order-toolbar, main :is(button, .button) { display: none }
}
