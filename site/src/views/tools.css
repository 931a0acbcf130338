.tools { display: flex; flex-wrap: wrap; align-items: center; justify-content: center; gap: 0.4rem; min-height: 2.75rem }
.whose { min-width: 6.2rem; color: var(--chosen); font: italic 700 1.15rem var(--font-heading) }

@media (max-width: 62rem) {
  .whose { flex-basis: 100%; text-align: center }
  .tools button { padding-inline: 0.5rem }
}
