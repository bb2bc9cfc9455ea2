.welcome { display: grid; grid-template-columns: 1.1fr 1fr; align-items: center; min-height: 100dvh }

.pitch { display: grid; align-content: center; gap: 2rem; align-self: stretch; padding: clamp(1.5rem, 6vw, 5rem) }
.pitch > * { margin: 0 }
.name { display: flex; align-items: center; gap: 0.5rem; font-size: 1.125rem; font-weight: 700 }
h1 { font-size: clamp(1.6rem, 3.6vw, 3rem); line-height: 1.1 }
ol { padding-inline-start: 1.4rem; display: grid; gap: 0.75rem; font-size: 1.1rem }

@media (max-width: 52rem) {
  .welcome { grid-template-columns: 1fr; align-content: start; gap: 1.5rem; padding-bottom: 2rem }
  .pitch { gap: 1rem }
  ol { font-size: 1rem; gap: 0.25rem }
}
