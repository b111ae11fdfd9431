.toolbar { display: flex; flex-wrap: wrap; align-items: center; justify-content: center; gap: .25rem }
.segmented { margin-right: .75rem; background: var(--rule) }
.swatch { width: .9rem; height: .9rem; border: 1.5px solid; border-radius: 50%; background: var(--hue, none) }
.swatch.hatched { border-style: dashed; background: repeating-linear-gradient(-45deg, var(--hue, var(--rule)) 0 2px, transparent 2px 4px) }
.hint { margin-left: .75rem; border: 1px solid var(--rule); background: var(--paper) }
.icon[aria-pressed=true] { background: var(--rule) }

@media (max-width: 30rem) {
  .toolbar { gap: 0 }
  .segmented { margin-right: auto }
  :is(.segmented, .hint) :global(svg) { display: none }
  .segmented button, .hint { margin: 0; padding-inline: .4rem; font-size: .875rem }

  /* A touch screen's larger buttons would take a second row. */
  .icon { width: 2rem; min-width: 0 }
}
