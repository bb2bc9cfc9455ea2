.class { display: grid; padding-block: 0.25rem }
.class small { font-weight: 400; color: var(--muted-foreground) }

.bar { position: relative; display: block; width: clamp(10rem, 34vw, 28rem); height: 1rem; border-radius: 0.25rem; background: var(--muted) }
.bar > span { position: absolute; inset-block: 0; left: 0; border-radius: 0.25rem }
.bar > .limit { inset-block: -0.3rem; width: 2px; margin-left: -1px; border-radius: 0 }
.first { background: var(--primary) }
.ranked { background: color-mix(in srgb, var(--primary) 35%, var(--background)) }
.limit { background: var(--foreground) }
.bar, .legend { print-color-adjust: exact }

.legend { display: flex; gap: 1rem; margin-block: 0; padding: 0; list-style: none; font-size: 0.85rem; color: var(--muted-foreground) }
.legend li { display: flex; align-items: center; gap: 0.4rem; margin: 0 }
.legend span { width: 0.8rem; height: 0.8rem; border-radius: 0.2rem }
.legend .limit { width: 2px; height: 1rem }
