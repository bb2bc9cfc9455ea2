.result { display: grid; grid-template-columns: minmax(0, 3fr) minmax(0, 2fr); align-items: start; gap: 1.5rem 2.5rem }
@media (max-width: 56rem) { .result { grid-template-columns: minmax(0, 1fr) } }

.pass { overflow: hidden; border: 1px solid var(--border); border-radius: calc(var(--radius) * 1.5); background: var(--card); box-shadow: 0 12px 32px -18px #7c2d1280 }
.pass header { display: grid; gap: 0.35rem; margin: 0; padding: 1.75rem }
.pass h2 { font-size: 2.5rem; line-height: 1.1; overflow-wrap: anywhere }
.when { font-size: 1.15rem; font-weight: 600 }
.pass ul { display: grid; gap: 1rem; margin: 0; padding: 1.5rem 1.75rem; list-style: none }
.pass li { display: flex; gap: 0.85rem; margin: 0 }
.pass li :global(svg) { flex: none; width: 1.25rem; height: 1.25rem; margin-top: 0.1rem; color: var(--primary-text) }
.pass li p { display: grid; margin: 0; overflow-wrap: anywhere }
.pass small { color: var(--muted-foreground) }
