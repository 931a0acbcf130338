p { margin: 0 }

.brief { display: flex; align-items: center; justify-content: space-between; gap: 0.75rem }
.score { display: flex; flex: none; align-items: baseline; gap: 0 0.75rem }
.par { color: var(--muted-foreground) }
.flips { min-width: 4.2rem; font: 700 1.25rem/1.2 var(--font-heading); text-align: end }

.outcome { display: flex; flex-wrap: wrap; align-items: center; justify-content: center; gap: 0.4rem 0.75rem; min-height: 2.75rem; text-align: center }
.met { color: var(--green-ink); font: 700 1.15rem var(--font-heading) }
.lack { color: var(--red-ink) }

@media (max-width: 46rem) {
  .score { flex-direction: column; align-items: end }
}
