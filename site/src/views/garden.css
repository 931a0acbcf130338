.garden { display: block; width: 100%; margin-bottom: auto; max-height: calc(var(--board-height) + 1.5rem) }

.tie, .named, .vanished { pointer-events: none }
.tie rect { fill: #d0342c1f; stroke: #fff; stroke-width: 5 }
.tie .stripes { fill: none; stroke: #d0342c; stroke-dasharray: 9 4 }

.named rect { fill: none; stroke: #fff; stroke-width: 8 }
.named .ribbon { stroke: #7a2fc0; stroke-width: 4.5 }

.vanished circle { fill: #d0342c; stroke: #fff; stroke-width: 2.5 }
.vanished text { fill: #fff; font-size: 14px; font-weight: 700; text-anchor: middle }

.tape path { fill: none; stroke: var(--muted-foreground) }
.tape text { fill: var(--foreground); font: 700 18px var(--font-heading); text-anchor: middle }
