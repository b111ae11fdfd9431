.paper { fill: var(--paper) }
.land { fill: var(--hue) }
.grid-lines { stroke: var(--ink); stroke-opacity: .2; stroke-width: 1.5 }
.borders { stroke: var(--ink); stroke-width: 9; stroke-linecap: round }

.marks { fill: none; stroke: color-mix(in srgb, var(--hue) 90%, var(--ink)); stroke-width: 9; stroke-linecap: round }
.mark-letter { fill: var(--ink); font: italic 700 30px var(--font-heading); text-anchor: middle }

.clue circle { fill: color-mix(in srgb, var(--hue) 22%, white) }
.clue text { fill: var(--ink); font-weight: 700; text-anchor: middle }
.clue .size { font-size: 42px }
.clue .letter { font-size: 18px; fill-opacity: .75 }

.cursor { fill: var(--ink); fill-opacity: .1; stroke: var(--ink); stroke-width: 3 }
.veil { fill: var(--desk); fill-opacity: .5 }
.dots { fill: var(--hue); stroke: var(--ink); stroke-width: 3 }
.ground path { fill: var(--hue); stroke: var(--ink); stroke-width: 4; stroke-linejoin: round }
.ground text { fill: var(--ink); font-size: 34px; font-weight: 700; text-anchor: middle }
.ring {
  fill: none;
  stroke: var(--ink);
  stroke-width: 8;
  stroke-dasharray: 15 10;
  stroke-dashoffset: 7.5;
  transform-box: fill-box;
  transform-origin: center;
  scale: .7;
}
.ring.round { stroke-width: 3.6; stroke-dasharray: 7 3.05; scale: 2.05 }
