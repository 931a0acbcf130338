.frame { max-width: 78rem; margin-inline: auto; padding: 0.75rem clamp(0.6rem, 2.5vw, 2rem) 3rem }
header { display: flex; flex-wrap: wrap; align-items: center; gap: 0.25rem 0.75rem }
h1 { margin: 0; font-size: clamp(1.35rem, 3vw, 2rem) }
main { margin-top: 0.4rem }

nav { display: flex; gap: 0.25rem; margin-inline-start: auto }
nav a { padding: 0.4rem 0.9rem; border-radius: 2rem; color: inherit; font-weight: 600; text-decoration: none }
nav a:hover { background: var(--lawn) }
nav a[aria-current] { background: var(--primary); color: var(--primary-foreground) }
.tally { margin-inline-start: 0.4rem; padding: 0.05rem 0.45rem; border-radius: 1rem; background: #8884; font-size: 0.85em }

@media (max-width: 46rem) {
  header { column-gap: 0.4rem }
  h1 { font-size: clamp(1.05rem, 3.6vw, 1.6rem) }
  nav { gap: 0 }
  nav a { padding-inline: 0.55rem; font-size: 0.85rem }
}

/* On a phone the title takes two lines, to leave room for the links beside it. */
@media (max-width: 30rem) {
  h1 { flex: 1 1 4.7rem; font-size: 1rem; line-height: 1.05; text-wrap: balance }
  nav a { padding-inline: 0.4rem; font-size: 0.8rem }
}
