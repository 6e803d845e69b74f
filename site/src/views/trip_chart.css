.trip-chart {
  position: relative;
  height: 13rem;
  margin: 1.2rem 0.8rem 2.6rem 2.4rem;
  color: var(--muted-foreground);
  font-size: 0.72rem;
}

svg { position: absolute; width: 100%; height: 100%; overflow: visible }
polygon { fill: var(--part); opacity: 0.22 }
polyline { fill: none; stroke: var(--part); stroke-width: 3; vector-effect: non-scaling-stroke }

.floor-tick { position: absolute; inset-inline: 0; border-top: 1px solid var(--border) }
.floor-tick span { position: absolute; right: calc(100% + 0.4rem); translate: 0 -50% }
.time-tick { position: absolute; top: calc(100% + 1.4rem); translate: -50% }

.ribbon { position: absolute; inset: calc(100% + 0.35rem) 0 auto; display: flex; height: 0.85rem }
.ribbon span { background: var(--part) }

/* The ribbon and the times hang below the chart, and what follows has to stay clear of them. */
@media print {
  .trip-chart { height: 10rem; margin-bottom: 3.2rem }
}
