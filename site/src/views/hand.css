.carried {
  position: fixed;
  z-index: 10;
  aspect-ratio: 1;
  translate: -50% -50%;
  opacity: 0.9;
  box-shadow: 0 8px 20px #0006;
  pointer-events: none;
}
