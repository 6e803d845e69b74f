.choices { display: grid; grid-template-columns: repeat(3, minmax(0, 1fr)); gap: 0.9rem }

@media (width < 40rem) {
  .choices { grid-template-columns: minmax(0, 1fr) }
}

/* The cards share their rows, so that their parts line up. */
article {
  display: grid;
  grid-row: span 5;
  grid-template-rows: subgrid;
  gap: 0.4rem;
  padding: 0.8rem 1rem;
  border: 1px solid var(--border);
  border-radius: var(--panel-radius);
  background: var(--card);
}

article.best { border-color: var(--bank); box-shadow: 0 0 0 1px var(--bank) }
article:has(.unavailable) { border: 1px dashed var(--input); background: none }
header { display: flex; align-items: center; justify-content: space-between; min-height: 1.5rem }
footer { display: grid; margin: 0 -0.4rem -0.4rem }
h3 { margin: 0; font-family: var(--font-sans); font-size: 0.95rem }

.headline strong { display: block; font: 700 1.75rem/1.1 var(--font-heading) }
.headline span { display: block; color: var(--muted-foreground); font-size: 0.8rem; line-height: 1.3 }
.headline.queue strong, .queue .percent { color: var(--queue) }
.morning.queue { --queue-chart: var(--queue) }
.unavailable { margin: 0; color: var(--muted-foreground) }

/* Play scrolls to this, and leaves room below it for the foot of the card and the play bar. */
.morning { scroll-margin-block: 0.5rem 5.75rem }

ul { display: grid; align-content: start; gap: 0.4rem; margin: 0; padding: 0; font-size: 0.8rem }
li { display: flex; flex-wrap: wrap; justify-content: space-between; gap: 0.1rem 0.5rem; margin: 0 }
.name { font-weight: 600 }
.percent, .idle { color: var(--muted-foreground) }

.gauge { position: relative; flex: 100%; height: 6px; border-radius: 3px; background: var(--muted) }
.gauge span { display: block; height: 100%; border-radius: inherit; background: var(--bank); transition: width 0.2s }
.gauge::after { content: ""; position: absolute; inset: -2px auto -2px 80%; border-left: 2px solid var(--foreground) }
.queue .gauge { background: linear-gradient(to right, var(--muted) 80%, color-mix(in srgb, var(--queue) 25%, var(--card)) 80%) }

@media print {
  footer > :global(button) { display: none }

  /* At the top of a sheet, the shadow's edge would be left on the one before. */
  article.best { box-shadow: inset 0 0 0 1px var(--bank) }
}
