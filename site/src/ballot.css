.ballot { display: grid; grid-template-columns: minmax(0, 1fr) 24rem; align-items: start; gap: 2rem }
aside { position: sticky; top: 5rem; max-height: calc(100dvh - 6rem); overflow-y: auto }
.small-print { --gap: 0.5rem; font-size: 0.875rem; color: var(--muted-foreground) }
.small-print strong { color: var(--foreground) }

@media (max-width: 56rem) {
  .ballot { grid-template-columns: minmax(0, 1fr) }
  aside { position: static; order: -1; max-height: none; overflow: visible }
}
