.tray {
  --shrink: 0.72;

  display: flex;
  flex: 1;
  flex-wrap: wrap;
  place-content: center;
  align-items: center;
  gap: 0.8rem;
  padding-block: 0.5rem;
}

.piece {
  flex: none;
  width: max(2.2rem, var(--digits) * 0.6rem, var(--side) * var(--unit) * var(--shrink));
  min-height: 0;
  aspect-ratio: 1;
  padding: 0;
  border-radius: 2px;
  box-shadow: 0 2px 5px #0004;
  rotate: var(--tilt);
  cursor: grab;
  touch-action: none;
  transition: rotate 0.15s, scale 0.15s;
}

.piece[aria-pressed="true"] { rotate: 0deg; scale: 1.06; box-shadow: 0 0 0 5px var(--gold), 0 6px 14px #0005 }
.piece.gone { border: 2px dashed var(--edge); box-shadow: none; cursor: pointer; touch-action: auto }
svg { display: block; width: 100%; height: 100%; overflow: visible; pointer-events: none }

.carried {
  position: fixed;
  z-index: 10;
  aspect-ratio: 1;
  translate: -50% -50%;
  opacity: 0.9;
  box-shadow: 0 8px 20px #0006;
  pointer-events: none;
}

@media (max-width: 46rem) {
  .tray { --shrink: 0.45; gap: 0.55rem }
}
