.wait { --part: var(--bank) }
.queue { --part: var(--queue) }

.chart { margin-left: 5rem; font-size: 0.72rem }
.plot { --above: 6.5rem; --below: 6.5rem; position: relative; display: flex; margin-top: 1rem }
.plot.no-waits { --above: 0rem; --below: 10rem }
.plot.no-queues { --above: 10rem; --below: 0rem }
.plot::after { content: ""; position: absolute; inset: var(--above) 0 auto; border-top: 1px solid var(--muted-foreground) }

.scale { position: absolute; right: calc(100% + 0.4rem); color: var(--muted-foreground); white-space: nowrap; translate: 0 -50% }
.scale.bottom { top: calc(var(--above) + var(--below)) }

.column, .gap {
  position: relative;
  display: grid;
  flex: 1;
  grid-template: var(--above) var(--below) 1.3rem / minmax(0, 1fr);
  min-width: 0;
  border-radius: 4px;
}

.column { cursor: pointer }
.column:hover, .column.shown { background: var(--muted) }
.column .wait, .column .queue { justify-self: center; width: min(78%, 3rem); min-height: 2px; background: var(--part); opacity: 0.55 }
.column .wait { grid-row: 1; align-self: end; border-radius: 3px 3px 0 0 }
.column .queue { grid-row: 2; border-radius: 0 0 3px 3px }
.column.shown .wait, .column.shown .queue { opacity: 1 }
.column.best::before { content: "Best"; position: absolute; bottom: 100%; left: 50%; font-weight: 700; translate: -50% }
.floor { z-index: 1; grid-row: 3; place-self: end center; color: var(--muted-foreground) }
.axis-title { margin: 0; color: var(--muted-foreground); font-weight: 600; text-align: center }

.shares { position: relative; display: flex; margin-block: 0.3rem; line-height: 1.3rem }
.shares .scale { translate: none }
.share { flex-basis: 0; height: 1.3rem; overflow: hidden; background: var(--muted); box-shadow: inset 2px 0 var(--card); text-align: center }

/* The thumb's center is under the middle of each column. */
input { display: block; width: calc(100% - 100% / var(--columns) + 16px); margin: 0.2rem 0 0 calc(50% / var(--columns) - 8px) }

.tried { display: flex; flex-wrap: wrap; align-items: center; justify-content: space-between; gap: 0.6rem }
.tried h3 { margin: 0; font-size: 0.95rem }
.tried p { display: flex; flex-wrap: wrap; gap: 0.2rem 1rem; margin: 0.3rem 0 0 }
.tried span { padding-left: 0.5rem; border-left: 4px solid var(--bank) }
.use-best { display: flex; flex-wrap: wrap; align-items: center; gap: 0.3rem 0.6rem }
.use-best small { color: var(--muted-foreground) }

@media print {
  input, button { display: none }
}
