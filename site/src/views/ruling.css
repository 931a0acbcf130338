.ruling { display: flex; flex-wrap: wrap; align-items: center; justify-content: center; gap: 0.5rem 1rem; min-height: 3.5rem; --ink: var(--muted-foreground) }
.gist { display: none; align-items: center; justify-content: center; gap: 1rem; --ink: var(--muted-foreground) }
.gist .stamp { padding-block: 0; font-size: 0.95rem }
.gist b { font: 700 1.15rem var(--font-heading); white-space: nowrap }
.refused { --ink: var(--red-ink) }
.approved { --ink: var(--green-ink) }
.ruling p, .objections { margin: 0; padding: 0; list-style: none }
.objections li { display: inline-block; margin: 0 0.4em 0 0 }
.slid { display: flex; flex-wrap: wrap; align-items: center; gap: 0.15rem 0.5rem }
.note { flex: 1 1 8rem; color: var(--muted-foreground) }
.ruling > div { flex: 1 1 9rem }

.areas { display: flex; flex-wrap: wrap; align-items: baseline; justify-content: center; gap: 0.6rem 0.5rem }
.sign { color: var(--muted-foreground) }
.term { display: grid; min-width: 2.6rem; border-bottom: 4px solid var(--fence); text-align: center; line-height: 1.25 }
.term b { font: 700 1.15rem/1.25 var(--font-heading) }
.term small { color: var(--muted-foreground); white-space: nowrap }

@media (max-width: 46rem) {
  .gist { display: flex }
}
