.coach {
  display: flex;
  align-items: center;
  justify-content: space-between;
  gap: 0.5rem;
  padding: 0.2rem 0.2rem 0.2rem 0.7rem;
  border-radius: var(--radius);
  background: var(--desk);
}

.coach.advising { background: color-mix(in srgb, var(--gold) 30%, transparent) }
.coach p { margin: 0; line-height: 1.3 }
.coach button { flex: none }

.tools { display: flex; flex-wrap: wrap; align-items: center; justify-content: center; gap: 0.4rem; min-height: 2.75rem }
.whose { min-width: 6.2rem; color: var(--chosen); font: italic 700 1.15rem var(--font-heading) }

@media (max-width: 62rem) {
  .whose { flex-basis: 100%; text-align: center }
  .tools button { padding-inline: 0.5rem }
}
