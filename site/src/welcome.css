.welcome { display: grid; grid-template-columns: minmax(0, 1fr) 24rem; align-items: center; gap: 1.5rem 3rem }
.poster { display: grid; gap: 1.25rem; padding: clamp(1.25rem, 4vw, 3rem); border-radius: 1.25rem; background: radial-gradient(70% 80% at 15% 0, #4b2c94, transparent) var(--stage); color: var(--foreground) }
h1 { font-size: clamp(1.625rem, 4vw, 2.75rem); line-height: 1.1 }
.poster p { font-size: clamp(1rem, 2vw, 1.125rem) }
ol { margin: .5rem 0 0; padding: 0; list-style: none }
li { display: flex; align-items: center; justify-content: space-between; gap: 1rem; margin: 0; padding: .75rem 1rem; border-radius: var(--radius); background: #ffffff14; font-size: 1.0625rem; font-weight: 600 }
small { font-weight: 400 }
.between { margin-inline-start: 1.25rem; padding-block: .5rem; border-inline-start: 3px solid; border-radius: 0; background: none; font-size: .875rem; font-weight: 400 }
.between:not(.silence) { color: var(--success) }

@media (max-width: 56rem) {
  .welcome { grid-template-columns: minmax(0, 1fr) }
}
