.toolbar { display: flex; flex-wrap: wrap; align-items: center; justify-content: center; gap: .25rem }
.segmented { margin-right: .75rem; background: var(--rule) }
.icon[aria-pressed=true] { background: var(--rule) }

@media (max-width: 30rem) {
  .toolbar { gap: 0 }
  .segmented { margin-right: auto }
  .segmented :global(svg) { display: none }
}
