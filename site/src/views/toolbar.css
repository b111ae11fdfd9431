.toolbar { display: flex; flex-wrap: wrap; align-items: center; justify-content: center; gap: .25rem }
.segmented { margin-right: .75rem; background: var(--rule) }
.hint { margin-left: .75rem }
.icon[aria-pressed=true] { background: var(--rule) }

@media (max-width: 30rem) {
  .toolbar { gap: 0 }
  .segmented { margin-right: auto }
  :is(.segmented, .hint) :global(svg) { display: none }
  .segmented button, .hint { margin: 0; padding-inline: .5rem }
}
