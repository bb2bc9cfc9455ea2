.closure-card {
  display: grid; grid-template-columns: repeat(auto-fit, minmax(min(100%, 20rem), 1fr)); overflow: hidden;
  border: 1px solid var(--border); border-radius: calc(var(--radius) * 1.5);
  color: inherit; background: var(--card); text-decoration: none;
}

.closure-card:hover { border-color: var(--primary) }
.gym, .state { display: grid; align-content: center; justify-items: start; gap: 0.5rem; padding: 1.5rem 1.75rem }
.gym > * { margin: 0 }
.gym h2 { font-size: 1.9rem; line-height: 1.1; overflow-wrap: anywhere }
dl { display: flex; gap: 2.25rem; margin: 0.25rem 0 0 }
dt { font-weight: 400; color: var(--muted-foreground) }
dd { margin: 0; font-size: 1.6rem; font-weight: 700 }
