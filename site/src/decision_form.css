.ticks { display: grid; grid-template-columns: repeat(auto-fill, minmax(11rem, 1fr)); gap: .5rem }
.tick { width: auto; padding: .7rem .8rem; border: 1px solid var(--border); border-radius: var(--radius); cursor: pointer; overflow-wrap: anywhere }
.tick:has(:checked) { border-color: var(--subject); background: color-mix(in oklab, var(--subject) 10%, transparent) }
