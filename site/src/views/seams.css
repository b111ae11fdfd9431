.seam, .seam-controls { --thread: var(--second-thread) }
.first { --thread: var(--first-thread) }

.thread { stroke: var(--thread); stroke-width: var(--thread-width, 15); stroke-dasharray: var(--stitches, 0 8.5 3 8.5) }
.arrow { fill: var(--thread); stroke: var(--paper); stroke-width: 6; stroke-linejoin: round; paint-order: stroke }
.open .thread { stroke: var(--ink); stroke-opacity: .3 }

/* On a small stage, a question mark moves outward to keep clear of the board. */
.edge-control {
  --size: 3.2rem;
  --inset: min(13%, var(--clear) - var(--size) / 2 - 1px);
  position: absolute;
  display: flex;
  translate: -50% -50%;
  outline: none;
}
.edge-control.top { left: 50%; top: var(--inset) }
.edge-control.bottom { left: 50%; top: calc(100% - var(--inset)) }
.edge-control.left { top: 50%; left: var(--inset) }
.edge-control.right { top: 50%; left: calc(100% - var(--inset)) }

/* Each seam keeps its place, and the bar its height, so that nothing moves under the pointer. */
.seam-bar { display: grid; grid-template-columns: repeat(2, minmax(0, 14rem)); justify-content: center; gap: 0 3%; height: 2.2rem; outline: none }
.seam-controls {
  grid-column: 2;
  display: flex;
  align-items: center;
  gap: .2rem;
  padding-left: .3rem;
  border-radius: .5rem 1.1rem 1.1rem .5rem;
  background: color-mix(in srgb, var(--thread) 10%, var(--panel));
  color: var(--thread);
}
.seam-controls.first { grid-column: 1 }
.key { flex: 0 1 2rem; min-width: 0; --thread-width: 8; --stitches: none }
.seam-name { flex: 1 0 2.8rem; text-align: center; font-size: .85rem; line-height: 1.1 }

button {
  flex: none;
  width: 2.2rem;
  height: 2.2rem;
  min-height: 0;
  padding: 0;
  border: 1px solid color-mix(in srgb, var(--thread) 50%, var(--desk));
  border-radius: 50%;
  background: var(--panel);
  color: var(--thread);
}
button:hover { border-color: var(--thread) }
button[aria-pressed=true] { background: var(--thread); color: var(--paper) }

.unknown { --thread: var(--first-thread); width: var(--size); height: var(--size); border: 2px dashed; font: 1.7rem var(--font-heading) }
