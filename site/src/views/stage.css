.stage { position: relative; width: 100% }
#sheet { display: block; width: 100%; cursor: crosshair; touch-action: none; user-select: none; -webkit-user-select: none }
#sheet:focus { outline: none }
.stage:has(#sheet:focus-visible) { outline: 2px solid var(--rule); border-radius: 1rem }

/* The ghosts fade away at the edge of the view. */
.stage::before {
  content: "";
  position: absolute;
  inset: -1px;
  box-shadow: inset 0 0 3.5vmin 2.5vmin var(--desk);
  pointer-events: none;
}

.shadow { fill: var(--paper); filter: drop-shadow(0 4px 18px #4a391c59) }
.ghost-copy { opacity: .42; transition: opacity 1s }
.solved .ghost-copy { opacity: .8 }

@media (prefers-reduced-motion: no-preference) {
  .camera { transition: transform .5s ease }

  /* Each ghost slides out from under the board, so that its flip or its turn can be seen. */
  .ghost-copy { animation: emerge .8s cubic-bezier(.3, 0, .2, 1) }
}

@keyframes emerge {
  from { transform: translate(0, 0) rotate(0) scaleX(1) }
}
