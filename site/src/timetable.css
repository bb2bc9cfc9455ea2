.timetable { display: grid; gap: 1.25rem; container-type: inline-size }
section { display: grid; gap: 0.5rem; margin: 0; padding: 0; border: 0 }
h3 { margin: 0; font-size: 0.8rem; letter-spacing: 0.08em; text-transform: uppercase; color: var(--primary-text) }
ul { margin: 0; padding: 0; list-style: none; border: 1px solid var(--border); border-radius: var(--radius); background: var(--card) }
li { display: grid; grid-template-columns: 5rem minmax(0, 1fr) auto auto; align-items: center; gap: 0.25rem 1rem; margin: 0; padding: 0.7rem 1rem }
li + li { border-top: 1px solid var(--border) }
p { display: grid; margin: 0; overflow-wrap: anywhere }
small { color: var(--muted-foreground) }
.time { align-self: start; white-space: nowrap; font-variant-numeric: tabular-nums }
.ended { justify-self: start; margin-top: 0.25rem }
.buttons { grid-column: -2; display: flex; justify-content: end; min-width: 5.5rem }

@container (max-width: 30rem) {
  li { grid-template-columns: 4.25rem minmax(0, 1fr) auto; column-gap: 0.6rem; padding-inline: 0.75rem }
  .places { grid-area: 2 / 2; justify-self: start }
  .buttons { grid-area: 1 / 3 / 3; min-width: 0 }
}
