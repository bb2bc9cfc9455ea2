.intro { display: grid; gap: 0.4rem }
.intro > * { margin: 0 }
.intro.track { padding: clamp(1.25rem, 3vw, 2rem); border-radius: calc(var(--radius) * 1.5) }
.intro h1 + p { font-weight: 600 }
