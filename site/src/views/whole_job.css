header { display: flex; flex-wrap: wrap; align-items: start; justify-content: space-between; gap: 0.3rem 1rem }

.closures { --background: var(--card); --row-background: var(--card) }
.closures :global(td) { font-size: 0.85rem }

.row-link { font-weight: 700 }
.badge { margin-left: 0.5rem }
.advice { font-weight: 600 }
.duties { display: block; color: var(--muted-foreground) }
.missed { display: block; color: var(--queue); font-weight: 600 }
.result.queue { color: var(--queue) }

.job-sheet { width: min(56rem, 94vw); max-width: none }

/* The advice gets most of the width. */
@media print, (width > 48rem) {
  .closures :global(table) { table-layout: fixed }
  .closures :global(th:first-child) { width: 7.5rem }
  .closures :global(th:last-child) { width: 25% }
  .closures :global(td) { padding-block: 0.4rem }
}

/* This is the width at which the table turns its rows into cards. */
@media screen and (width <= 48rem) {
  .closures :global(tr) { padding-inline: 0.5rem }
  .closures :global(td) { flex-basis: 100% }
}

/* Ten of the longest rows fit a sheet either way round. */
@media print {
  header button, footer { display: none }
  .job-sheet { width: 100%; padding: 0 }
  .job-sheet :global(*) { outline: none }
  .job-sheet .closures :global(td) { padding-block: 0.25rem; font-size: 0.75rem; line-height: 1.3 }
}
