.seam, .edge-controls { --thread: var(--second-thread) }
.first { --thread: var(--first-thread) }

.thread { stroke: var(--thread); stroke-width: var(--thread-width, 15); stroke-dasharray: var(--stitches, 0 8.5 3 8.5) }
.arrow { fill: var(--thread); stroke: var(--paper); stroke-width: 6; stroke-linejoin: round; paint-order: stroke }
.open .thread { stroke: var(--ink); stroke-opacity: .3 }

.edge-controls { position: absolute; display: flex; gap: .3rem; translate: -50% -50%; outline: none; --inset: 1.2rem }
.edge-controls:has(.unknown) { --inset: 13% }
.edge-controls.top { left: 50%; top: var(--inset) }
.edge-controls.bottom { left: 50%; top: calc(100% - var(--inset)) }
.edge-controls.left { top: 50%; left: var(--inset); flex-direction: column }
.edge-controls.right { top: 50%; left: calc(100% - var(--inset)); flex-direction: column }

button {
  width: 2.2rem;
  height: 2.2rem;
  min-height: 0;
  padding: 0;
  border: 1px solid color-mix(in srgb, var(--thread) 50%, var(--desk));
  border-radius: 50%;
  background: var(--panel);
  color: var(--thread);
}
button:hover { border-color: var(--thread) }
button[aria-pressed=true] { background: var(--thread); color: var(--paper) }

.unknown { --thread: var(--first-thread); width: 3.2rem; height: 3.2rem; border: 2px dashed; font: 1.7rem var(--font-heading) }
