/* An SVG that has `display: none` can't lend its patterns. */
.patterns { position: absolute; width: 0; height: 0 }
.furrow { stroke: #3a2a14; stroke-opacity: 0.06; stroke-width: 13 }

.crop { fill-opacity: 0.8; stroke: var(--fence); stroke-width: 2; stroke-linejoin: round }
.crop-cabbages { fill: url(#crop-cabbages) }
.crop-pumpkins { fill: url(#crop-pumpkins) }
.crop-lavender { fill: url(#crop-lavender) }
.crop-wheat { fill: url(#crop-wheat) }
.crop-tomatoes { fill: url(#crop-tomatoes) }
.crop-leeks { fill: url(#crop-leeks) }
.crop-tulips { fill: url(#crop-tulips) }
.crop-cornflowers { fill: url(#crop-cornflowers) }
.crop-peas { fill: url(#crop-peas) }

text {
  fill: #2d2415;
  font-family: var(--font-heading);
  font-weight: 700;
  text-anchor: middle;
  paint-order: stroke;
  stroke: #fffaf0;
  stroke-width: 0.26em;
  stroke-linejoin: round;
  user-select: none;
}

.name { font-family: var(--font-sans); font-weight: 600 }
