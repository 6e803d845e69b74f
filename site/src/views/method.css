dl { display: grid; grid-template-columns: repeat(auto-fit, minmax(16rem, 1fr)); gap: 1rem 1.75rem; margin: 0 }
dl div { display: block }
dt { color: var(--foreground); font-weight: 700 }
dd { margin: 0.15rem 0 0; color: var(--muted-foreground) }
