section { --background: var(--card) }
section :global(td) { padding-block: 0.4rem; font-size: 0.85rem }

.row-link { font-weight: 700 }
.badge { margin-left: 0.5rem }
.advice { font-weight: 600 }
.duties { display: block; color: var(--muted-foreground) }
.result.queue { color: var(--queue) }
