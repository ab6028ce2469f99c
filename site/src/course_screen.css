h1, dd, p { overflow-wrap: anywhere }
.back a { display: inline-flex; align-items: center; gap: .3rem; text-decoration: none }
.columns { --column-width: 20rem; --gap: 1rem; align-items: start }
.facts { display: grid; grid-template-columns: 2fr 2fr 1fr; gap: 1rem; margin: 0 }
.facts .long { grid-column: 1 / -1; white-space: pre-wrap }
.facts dt { color: var(--muted-foreground); font-size: .9em }
.facts dd { margin: 0; font-size: 1.1em }
