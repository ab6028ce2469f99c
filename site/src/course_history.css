.history { display: grid; gap: .8rem; margin: 0; padding: 0; list-style: none }
li { margin: 0; padding-inline-start: .8rem; border-inline-start: 2px solid var(--border); overflow-wrap: anywhere }
li:first-child { border-color: var(--primary) }
