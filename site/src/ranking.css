.rank {
  display: grid; place-items: center; flex: none; width: 1.75rem; height: 1.75rem; border-radius: 50%;
  font-weight: 700; background: var(--primary); color: var(--primary-foreground);
}

.choice { display: grid; flex: 1; min-width: 0; margin-inline-start: 0.4rem; overflow-wrap: anywhere }
.choice small { color: var(--muted-foreground) }
.private { display: flex; align-items: center; gap: 0.4rem; font-size: 0.85rem; color: var(--muted-foreground) }
.empty { padding: 1.5rem 1rem }
