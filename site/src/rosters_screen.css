.names { display: grid; gap: 0.4rem }
.names h3 { margin: 0; font-size: 0.875rem; font-weight: 500; color: var(--muted-foreground) }
.names ul { display: flex; flex-wrap: wrap; gap: 0.4rem; margin: 0; padding: 0; list-style: none }
.names li { margin: 0; padding: 0.2rem 0.75rem; border-radius: 1rem; background: var(--muted); overflow-wrap: anywhere }
.roster { align-content: start; break-inside: avoid; overflow-wrap: anywhere }
.roster li::marker { color: var(--muted-foreground) }
.roster ol { margin: 0; padding-inline-start: 1.5rem }
.roster > p { margin: 0 }
.room { font-size: 0.875rem; font-weight: 500 }
