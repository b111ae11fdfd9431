.finale { display: grid; gap: .4rem; justify-items: center; text-align: center }
h2 { margin: 0; font: 1.6rem var(--font-heading); letter-spacing: 0 }
p { margin: 0; font-size: .9rem; line-height: 1.45 }

.globe { width: clamp(15rem, 100dvh - 27rem, 100%); cursor: grab; touch-action: pan-y }
.globe:active { cursor: grabbing }
.globe:focus:not(:focus-visible) { outline: none }

/* A facet is outlined in its own color, which hides the hairline gaps between facets. */
path {
  color: color-mix(in srgb, var(--hue) var(--brightness), var(--ink));
  fill: currentColor;
  stroke: currentColor;
  stroke-width: 4;
  stroke-linejoin: bevel;
  pointer-events: none;
}
.frontier, .first-seam, .second-seam { fill: none }
.frontier { color: var(--ink); stroke-width: 12; stroke-linecap: round }
.first-seam { color: var(--first-thread) }
.second-seam { color: var(--second-thread) }
.first-seam, .second-seam { stroke-width: 44; stroke-dasharray: 0 4.1 1.8 4.1 }

.fold { display: flex; align-items: center; gap: .6rem; width: 16rem; font-size: .85rem; font-weight: 400 }
.fold input { flex: 1; min-width: 0 }
.primary { margin-top: .4rem }
