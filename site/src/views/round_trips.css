section :global([role="tablist"]) { display: grid; gap: 2px; padding: 0; border: 0; box-shadow: none }

section :global([role="tab"]) {
  display: grid;
  grid-template-columns: 10rem minmax(0, 1fr) 10rem;
  align-items: center;
  gap: 0.2rem 0.8rem;
  margin: 0;
  padding: 0.3rem 0.6rem;
  border: 0;
  border-radius: 6px;
  color: var(--foreground);
  text-align: left;
}

section :global([role="tab"]:hover) { background: var(--muted) }
section :global([role="tab"][aria-selected="true"]) { background: var(--muted); box-shadow: inset 3px 0 var(--primary) }
section :global([role="tabpanel"]) { padding: 0 }

small { margin-left: 0.3rem; color: var(--muted-foreground); font-weight: 400 }
.total { font-variant-numeric: tabular-nums; text-align: right }
.total small { display: inline-block; width: 4rem }
.bar { display: flex; height: 1.1rem }
.bar span { background: var(--part); transition: width 0.2s }

.caption { display: flex; flex-wrap: wrap; align-items: baseline; justify-content: space-between; gap: 0.3rem 1rem }
h3 { margin: 0; font-size: 0.95rem }

@media (width < 40rem) {
  section :global([role="tab"]) { grid-template-columns: 1fr auto }
  .bar { grid-area: 2 / 1 / 3 / 3; height: 0.7rem }
}
