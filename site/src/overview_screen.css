.steps { display: grid; grid-template-columns: repeat(auto-fit, minmax(14rem, 1fr)); gap: 1rem; margin: 0; padding: 0; list-style: none; counter-reset: step }
.steps > li { display: flex; flex-direction: column; gap: 0.4rem; margin: 0; counter-increment: step }
.steps h2 { display: flex; align-items: center; gap: 0.6rem; margin-bottom: 0.5rem; font-size: 0.95rem }
.steps a { margin-top: auto; padding-top: 0.75rem }
.figure { font-size: 1.9rem; font-weight: 700; letter-spacing: -0.02em; line-height: 1.1 }
progress { width: 100% }

.marker { display: grid; place-items: center; flex: none; width: 1.6rem; height: 1.6rem; border-radius: 50%; font-size: 0.85rem; background: var(--muted) }
li:not(.done) .marker::before { content: counter(step) }
.done .marker { background: var(--primary); color: var(--primary-foreground) }
