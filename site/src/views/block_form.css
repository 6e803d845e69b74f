aside {
  display: grid;
  gap: 1rem;
  padding: 1.1rem;
  border: 1px solid var(--border);
  border-radius: var(--panel-radius);
  background: var(--card);
  font-size: 0.875rem;
}

@media screen and (width >= 60rem) {
  aside { position: sticky; top: 1rem; max-height: calc(100dvh - 2rem); overflow-y: auto }
}

@media print, (40rem <= width < 60rem) {
  aside { grid-template-columns: 1fr 1fr; align-items: start; column-gap: 2rem }
}

.unreadable { grid-column: 1 / -1; margin: 0 }

fieldset { display: grid; gap: 0.3rem; min-width: 0; margin: 0; padding: 0; border: 0 }

legend {
  margin-bottom: 0.35rem;
  padding: 0;
  color: var(--primary-text);
  font-size: 0.72rem;
  font-weight: 700;
  letter-spacing: 0.08em;
  text-transform: uppercase;
}

.population { margin-top: 0.3rem; color: var(--muted-foreground); font-size: 0.8rem }
.population p, .problem { margin: 0 }
.population button { font-size: inherit }
.problem { color: var(--queue); font-size: 0.8rem }

.field { display: flex; justify-content: space-between; align-items: center; gap: 0.5rem; font-weight: 400 }
.field .input { flex: 0 0 6rem; width: 6rem; min-height: 1.9rem; padding-block: 0; gap: 0.3rem }
.field input { min-height: 0; padding-block: 0.2rem; text-align: right; font-variant-numeric: tabular-nums }
.common-floor { display: grid; gap: 0.3rem }
.common-floor, .closed-car { margin-top: 0.3rem }
.closed-car :global(select) { flex: 0 0 6rem; width: 6rem; min-height: 1.9rem; padding-block: 0 }
.unit { flex: 0 0 1.7rem; align-self: center; color: var(--muted-foreground); font-size: 0.75rem }
.input:has([aria-invalid="true"]), .floors input:invalid { border-color: var(--queue); outline-color: var(--queue) }

.floor-list { width: min(44rem, 94vw); max-width: none }
.floors { display: grid; grid-template-columns: repeat(auto-fill, minmax(3.6rem, 1fr)); gap: 0.6rem 0.4rem }
.floors label { gap: 0.1rem; color: var(--muted-foreground); font-size: 0.75rem; text-align: center }
.floors input { width: 100%; padding-inline: 0.2rem; text-align: center }
.floors input:not(:placeholder-shown) { background: var(--accent); font-weight: 700 }

/* A field can't be scrolled on paper, so it grows to fit its text. */
@media print {
  button { display: none }
  .field .input { flex: 0 1 auto; flex-wrap: nowrap; width: auto; min-width: 6rem }
  .field input { flex: auto; field-sizing: content }
}
