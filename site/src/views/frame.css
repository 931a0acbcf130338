.frame { max-width: 78rem; margin-inline: auto; padding: 0.75rem clamp(0.6rem, 2.5vw, 2rem) 3rem }
header { display: flex; flex-wrap: wrap; align-items: center; gap: 0.25rem 0.75rem }
h1 { margin: 0; font-size: clamp(1.35rem, 3vw, 2rem) }
main { margin-top: 0.4rem }
