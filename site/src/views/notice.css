.notice { width: min(38rem, 94vw); max-width: none; text-align: center }
h2 { margin: 0.5rem 0 0; font: 700 2.2rem/1.1 var(--font-heading) }
.lead { margin-top: 0; font-size: 1.1rem }
.directions { font-size: 1.1rem; font-weight: 700 }

.bank { padding: 1rem; border: 3px solid var(--bank); border-radius: var(--panel-radius) }
.bank h3 { margin: 0; font-size: 1.7rem }
.bank p { margin: 0; color: var(--muted-foreground) }
ul { display: flex; flex-wrap: wrap; justify-content: center; gap: 0.6rem; margin: 0.6rem 0; padding: 0 }

li {
  display: grid;
  place-items: center;
  width: 3.2rem;
  height: 3.2rem;
  margin: 0;
  border-radius: 50%;
  background: var(--bank);
  color: var(--card);
  font-size: 1.7rem;
  font-weight: 700;
}

footer label { display: flex; align-items: center; gap: 0.5rem; margin-right: auto; white-space: nowrap }

@media print {
  footer { display: none }
}
