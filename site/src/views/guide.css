.guide { display: flex; flex-wrap: wrap; gap: 1rem 2.5rem; margin-top: 1rem; padding-top: 1.25rem; border-top: 1px solid var(--edge) }
section { flex: 2 1 18rem }
section:last-child { flex: 1 1 12rem }
h2 { margin: 0 0 0.4rem; font-size: 1.15rem }
p { margin: 0; color: var(--muted-foreground); line-height: 1.6 }
