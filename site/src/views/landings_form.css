.summary { margin-top: 0.3rem; color: var(--muted-foreground); font-size: 0.8rem }
.summary p, .problem { margin: 0 }
.summary button { font-size: inherit }

.landings { width: min(28rem, 94vw); max-width: none }
.cars { display: grid; gap: 0.4rem }
.cars > div { display: grid; grid-template-columns: 1.6rem 1fr 1fr minmax(7.5rem, 2fr); align-items: center; gap: 0.2rem 0.4rem }
.headings { color: var(--muted-foreground); font-size: 0.75rem }
input, select { width: 100%; min-width: 0 }
input { padding-inline: 0.2rem; text-align: center }
.problem { grid-column: 2 / -1; color: var(--queue); font-size: 0.8rem }

@media print {
  button { display: none }
}
