.coach {
  display: flex;
  align-items: center;
  justify-content: space-between;
  gap: 0.5rem;
  padding: 0.2rem 0.2rem 0.2rem 0.7rem;
  border-radius: var(--radius);
  background: var(--desk);
}

.coach.advising { background: color-mix(in srgb, var(--gold) 30%, transparent) }
.coach p { margin: 0; line-height: 1.3 }
.coach button { flex: none }
