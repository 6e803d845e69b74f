section { padding: 0.9rem 1.25rem; border-radius: var(--panel-radius); background: #0f4a45; color: #f7f3ea }
section.overloaded { background: #76241b }
h2 { margin: 0.1rem 0 0.2rem; color: inherit; font: 700 1.75rem/1.15 var(--font-heading) }
p { margin: 0 }
.eyebrow { color: #ffcf87; font-size: 0.72rem; font-weight: 700; letter-spacing: 0.08em; text-transform: uppercase }
.caution, .missed { display: flex; align-items: baseline; gap: 0.4rem; margin-top: 0.35rem; color: #ffcf87; font-weight: 600 }
:is(.caution, .missed) :global(svg) { flex: none; translate: 0 0.15em }
.cars { margin-top: 0.35rem }

@media print {
  section, section.overloaded { border: 3px solid var(--bank); background: none; color: var(--foreground) }
  section.overloaded { border-color: var(--queue) }
  .eyebrow, .caution, .missed { color: inherit }
}
