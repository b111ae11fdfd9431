header { display: flex; align-items: baseline; justify-content: space-between; gap: .5rem; margin-bottom: .5rem }
h2 { margin: 0; font: 1.25rem var(--font-heading); letter-spacing: 0; white-space: nowrap }
header p { margin: 0; color: var(--muted-foreground); font-size: .85rem }

.worlds { display: grid; grid-template-columns: repeat(4, minmax(0, 1fr)); gap: .45rem }

.world {
  --thread-width: 7;
  --stitches: none;
  position: relative;
  display: flex;
  flex-direction: column;
  align-items: center;
  gap: 0;
  padding: .2rem 0;
  border: 1px solid var(--rule);
  border-radius: .5rem;
  background: var(--panel);
}
.world svg { width: 100%; max-width: 4.1rem; height: auto }
.world rect { fill: var(--paper) }
.shape { font: italic .8rem var(--font-heading); white-space: nowrap }
.world:hover, .world.suspect { border-color: var(--ink) }
.world.last { background: #ffeaa6 }
.world[aria-pressed=true] { border-color: var(--ink); box-shadow: 0 0 0 2px var(--ink) }

.world.ruled-out {
  background: linear-gradient(to top left, transparent calc(50% - 1px), #8d8470 50%, transparent calc(50% + 1px));
}
.ruled-out svg { opacity: .3; filter: grayscale(1) }
.ruled-out .shape { opacity: .55 }

.stamp, .witness b {
  display: grid;
  place-items: center;
  width: 1.7rem;
  height: 1.7rem;
  border-radius: 50%;
  background: var(--hue);
  font-size: .85rem;
  font-weight: 700;
}
.stamp { position: absolute; inset: 0; margin: auto; border: 2px solid var(--ink); rotate: -12deg }

.sketched {
  position: absolute;
  top: -.2rem;
  right: -.2rem;
  display: grid;
  place-items: center;
  width: 1.2rem;
  height: 1.2rem;
  border-radius: 50%;
  background: var(--ink);
  color: var(--paper);
}
.sketched :global(svg) { width: .7rem; height: .7rem }

/* A ruling that rests on the drawing is faint and dashed. */
.world.doubtful { border: 1px dashed var(--ink); background: none }
.doubtful svg { opacity: .5 }
.doubtful .stamp { width: 2rem; height: 2rem; border-style: dashed; background: color-mix(in srgb, var(--hue) 45%, white) }

.witnesses { display: grid; grid-template-columns: repeat(5, minmax(0, 1fr)); gap: .35rem }
.witness {
  display: flex;
  align-items: center;
  gap: 0;
  padding: .25rem;
  border: 1px solid var(--muted-foreground);
  border-radius: 2rem;
  background: var(--paper);
}
.witness:enabled:hover { background: color-mix(in srgb, var(--hue) 30%, white) }
.witness:disabled { border-color: var(--rule); background: none; opacity: 1 }
.count { flex: 1; text-align: center; font-size: .85rem; font-variant-numeric: tabular-nums }

@media (prefers-reduced-motion: no-preference) {
  .stamp { animation: stamp .25s ease-in }
}

@keyframes stamp {
  from { scale: 2.6; opacity: 0 }
}

@media (max-width: 56rem) {
  .worlds { grid-template-columns: repeat(6, minmax(0, 1fr)); gap: .3rem }
  .world { padding: 0 }
  .shape { display: none }
}

@media (max-width: 30rem) {
  header { margin-bottom: .15rem }
  h2 { font-size: 1rem; line-height: 1.2 }
  header p { font-size: .8rem; line-height: 1.2 }
  .worlds { gap: .2rem .3rem }
  .world { min-height: 0 }
  .world > svg { width: 2.5rem }

  .witnesses { grid-template-columns: none; grid-auto-flow: column; grid-auto-columns: minmax(0, 1fr); gap: .15rem }
  .witness { flex-direction: column; min-height: 0; padding: .15rem 0 .05rem; border-radius: .5rem }
  .witness b { width: 1.35rem; height: 1.35rem; font-size: .8rem }
  .count { font-size: .75rem; line-height: 1.2 }
}
