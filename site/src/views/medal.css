.medal { display: inline-flex; align-items: center; gap: 0.25rem; padding: 0.15rem 0.6rem 0.15rem 0.45rem; border-radius: 1rem; color: #2d2415; font-size: 0.9rem; font-weight: 600; white-space: nowrap }
.gold { background: var(--gold) }
.silver { background: #d3d6da }
