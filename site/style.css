@import "stet/look";

@palette { color: #3f7a3a; gray: warm }

:root {
  --font-heading: "Iowan Old Style", "Palatino Linotype", Palatino, Charter, "Liberation Serif", serif;
  --radius: 10px;

  --desk: light-dark(#f5efe0, #1b1c17);
  --paper: light-dark(#fffdf7, #26271f);
  --lawn: light-dark(#e3ebcf, #222e1f);
  --edge: light-dark(#d9cfb6, #3d3e32);
  --soil: #8a6b4a;
  --fence: #5b4127;
  --chosen: light-dark(#2f6fc0, #8db7ff);
  --named: light-dark(#7a2fc0, #cfa4ff);
  --gold: #f2b21d;
  --red-ink: light-dark(#b92b23, #ff958a);
  --green-ink: light-dark(#28692b, #9bd88f);

  /* The sketch and the garden fit in the window together, with their buttons. */
  --board-height: clamp(19rem, min(100dvh - 23rem, 42vw), 36rem);
}

html, body { background: var(--desk) }
h1, h2, h3 { font-family: var(--font-heading); font-weight: 700; letter-spacing: normal }

.screen { display: grid; grid-template-columns: minmax(0, 1fr); gap: 1rem; outline: none }
.lede { margin: 0; font-size: 1.05rem }

/* Each screen's work is laid out on boards, side by side where there's room. */
.boards { display: grid; grid-template-columns: repeat(2, minmax(0, 1fr)); gap: 1rem }

.board {
  display: flex;
  flex-direction: column;
  gap: 0.5rem;
  padding: 0.75rem 1.1rem;
  border: 1px solid var(--edge);
  border-radius: 14px;
  background: var(--paper);
}

.board.lawn { background: var(--lawn) }
.board > header { display: flex; align-items: center; justify-content: space-between; gap: 0.5rem; min-height: 2.25rem }
.board h2 { margin: 0; font-size: 1.25rem; white-space: nowrap }

/* The committee's rubber stamp, in the color --ink. */
.stamp {
  flex: none;
  padding: 0.2rem 0.7rem;
  border: 4px double var(--ink);
  border-radius: 6px;
  color: var(--ink);
  font: 800 1.1rem/1.5 var(--font-heading);
  letter-spacing: 0.1em;
  text-transform: uppercase;
  rotate: -4deg;
  animation: stamp 0.3s cubic-bezier(0.5, 0, 0.9, 0.6);
}

@keyframes stamp { from { scale: 1.8; opacity: 0 } }

.walls { fill: var(--soil); paint-order: stroke; stroke: var(--fence); stroke-width: 10; stroke-linejoin: round }
.portrait { display: block; width: 100%; border-radius: 8px; background: var(--lawn) }

@media (max-width: 46rem) {
  :root { --board-height: min(19rem, 72vw) }
  .screen { gap: 0.6rem }
  .lede { font-size: 0.95rem; line-height: 1.35 }
  .boards { grid-template-columns: minmax(0, 1fr); gap: 0.6rem }
  .board { padding: 0.5rem 0.7rem }
}

@media (prefers-reduced-motion: reduce) {
  * { animation: none !important; transition: none !important }
}
