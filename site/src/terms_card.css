.columns { align-items: start }
.terms { display: flex; flex-flow: row wrap; gap: 1rem 2.5rem; margin: 0 }
.terms dt { color: var(--muted-foreground) }
.terms dd { margin: 0; overflow-wrap: anywhere }
.reason { flex-basis: 100%; white-space: pre-line }
.pair { display: grid; grid-template-columns: repeat(2, minmax(0, 1fr)); gap: 1rem }
select { width: 100%; min-width: 0 }
