.preview { --gap: .7rem; padding: 1rem; border-radius: var(--radius); background: var(--muted) }
.move { display: flex; flex-wrap: wrap; align-items: center; gap: .3rem .5rem }
.move small { width: 100% }
