/* It stays in reach for as long as the towers are in sight. */
.player {
  position: sticky;
  bottom: 0;
  display: flex;
  flex-wrap: wrap;
  align-items: center;
  gap: 0.4rem 0.6rem;
  margin-inline: -2px;
  padding: 0.6rem 2px;
  background: var(--paper);
}

.player input { flex: 1 1 5rem; width: 5rem; min-width: 0 }
.play { min-width: 9.5rem }
#clock { min-width: 6.2rem; font-size: 0.85rem; font-variant-numeric: tabular-nums; text-align: right }

@media (width < 40rem) {
  .player input { flex-basis: 40% }
  #clock { flex: 1; text-align: left }
}

.queue-chart { display: grid; grid-template-columns: 3.2rem 1fr; align-items: end; margin-top: 0.4rem }
.waiting { color: var(--muted-foreground); font-size: 0.75rem; line-height: 1.1 }
.waiting b { display: block; color: var(--foreground); font-size: 1.1rem; font-variant-numeric: tabular-nums }
.queue-chart svg { width: 100%; height: 2.6rem; overflow: visible }
polygon { fill: var(--queue-chart, var(--bank)); opacity: 0.45 }
line { stroke: var(--foreground); stroke-width: 1.5; vector-effect: non-scaling-stroke }

/* The clock stays, since it says which moment the towers show. */
@media print {
  .player { position: static; background: none }
  .player > :not(#clock) { display: none }
  #clock { text-align: left }
}
