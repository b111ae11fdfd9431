.share { display: grid; grid-template-columns: auto minmax(0, 1fr); align-items: center; gap: .5rem .75rem }
.share p { margin: 0; color: var(--muted-foreground); font-size: .85rem; line-height: 1.3 }
.share textarea { grid-column: 1 / -1; min-height: 0; word-break: break-all; resize: none }
