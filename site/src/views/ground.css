#ground { display: block; width: calc(var(--unit) * var(--columns)); margin: auto; overflow: visible }

/* Some browsers ignore touch-action on the shapes inside an SVG. */
#ground:has(.placed) { touch-action: none }

.placed { cursor: grab; animation: plant 0.25s ease-out }
.lifted { opacity: 0.3 }
.aimed { opacity: 0.65; pointer-events: none }
.nook { fill: var(--gold); stroke: var(--fence); stroke-width: 2; pointer-events: none }
.finished { animation: bloom 1.2s ease-out }

@keyframes plant { from { opacity: 0.5 } }
@keyframes bloom { 30% { scale: 1.03; filter: drop-shadow(0 0 18px var(--gold)) } }
