/* --unit is the length on the screen of one of the garden's units. */
.board { container-type: inline-size }
.board > :global(*) { --unit: min((100cqw - 1rem) / var(--columns), (var(--board-height) + 4rem) / var(--rows)) }

/* On a phone, the buttons go under the heading together. */
.loose > header { flex-wrap: wrap; row-gap: 0 }

.progress {
  --ink: var(--green-ink);

  display: flex;
  align-items: center;
  justify-content: center;
  gap: 1rem;
  min-height: 3.25rem;
  margin: 0;
  text-align: center;
}

.share { align-self: center }
