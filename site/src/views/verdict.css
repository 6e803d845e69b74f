section { padding: 0.9rem 1.25rem; border-radius: var(--panel-radius); background: #0f4a45; color: #f7f3ea }
section.overloaded { background: #76241b }
h2 { margin: 0.1rem 0 0.2rem; color: inherit; font: 700 1.75rem/1.15 var(--font-heading) }
p { margin: 0 }
.eyebrow { color: #ffcf87; font-size: 0.72rem; font-weight: 700; letter-spacing: 0.08em; text-transform: uppercase }
