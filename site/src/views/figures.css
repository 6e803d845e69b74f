/* The headings wrap, so that all ten columns fit on a laptop. */
section :global(th), section :global(th button), section :global(th span) { white-space: normal }
section :global(td), section :global(th) { padding-inline: 0.45rem; font-size: 0.85rem }
section :global(th) { height: 3rem }
section :global(th button) { height: auto; line-height: 1.2; text-align: inherit }
section :global(td:first-child) { min-width: 7.5rem; white-space: normal }
section { --background: var(--card) }

.card-label { display: none; color: var(--muted-foreground) }

/* This is the width at which the table hides its headings, and turns its rows into cards. */
@media screen and (width <= 48rem) {
  .card-label { display: inline-block; width: 7.5rem; vertical-align: top }
  .card-label + .figure { display: inline-block; max-width: calc(100% - 7.5rem) }
}

/* All ten columns fit an upright sheet, even with the longest figures. */
@media print {
  section :global(td), section :global(th) { padding-inline: 0.4rem; font-size: 0.75rem }
  section :global(td:first-child) { min-width: 5.6rem }
  section :global(th svg) { display: none }
}
