.heading { grid-area: heading }
.heading h2 { margin: 0; font: 1.55rem var(--font-heading); letter-spacing: 0 }
.heading p { margin: .25rem 0 0; font-size: .9rem; line-height: 1.45 }

.tiles { display: grid; grid-template-columns: repeat(4, minmax(0, 1fr)); gap: .45rem }
.tile {
  display: grid;
  justify-content: start;
  gap: 0;
  padding: .55rem .7rem;
  border: 1px solid var(--rule);
  border-radius: .5rem;
  background: var(--paper);
  text-align: left;
}
.tile b { font: 1rem var(--font-heading) }
.tile:hover { border-color: var(--ink) }
.tile.solved { background: #e4f0d8 }
.tile[aria-current=true] { border-color: var(--ink); box-shadow: 0 0 0 1px var(--ink) }

@media (max-width: 44rem) {
  .tiles { grid-template-columns: repeat(2, minmax(0, 1fr)) }
  .heading h2 { font-size: 1.15rem }
}

/* A phone has no room for a lesson above the board. It opens in the message's place, and then moves to the end. */
@media (max-width: 30rem) {
  .heading { display: contents }
  .heading h2 { grid-area: heading; font-size: 1.05rem; line-height: 1.2 }
  .heading .lesson { grid-area: lesson; margin: .75rem 0 0 }
  .heading .lesson.opening {
    grid-area: remark;
    z-index: 1;
    align-self: stretch;
    display: flex;
    align-items: center;
    margin: 0 0 0 3px;
    padding: 0 .5rem;
    background: var(--panel);
    font-size: .8rem;
    line-height: 1.25;
  }
}
