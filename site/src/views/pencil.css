.pencil-bar { display: flex; align-items: center; gap: .35rem; outline: none }
label { display: flex; align-items: center; gap: .35rem; align-self: stretch; margin-right: auto; cursor: pointer }
input { margin: 0 .15rem 0 0 }
button { border: 1px solid var(--rule); background: var(--paper) }
