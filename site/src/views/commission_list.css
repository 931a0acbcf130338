.commissions { display: grid; grid-template-columns: repeat(auto-fill, minmax(min(15rem, 44vw), 1fr)); gap: clamp(0.5rem, 2vw, 1rem); margin: 0; padding: 0; list-style: none }
.commissions li { position: relative; gap: 0.25rem; margin: 0; padding: clamp(0.5rem, 2vw, 0.9rem) }
.commissions li:hover { border-color: var(--primary) }
.commissions h2 { font-size: clamp(1.05rem, 3vw, 1.25rem) }
p { margin: 0; line-height: 1.3 }

/* The whole card is its link. */
a { color: inherit; text-decoration: none }
a::after { content: ""; position: absolute; inset: 0 }

footer { display: flex; flex-wrap: wrap; align-items: center; justify-content: space-between; gap: 0.25rem; min-height: 1.75rem; margin-top: auto; color: var(--muted-foreground) }
