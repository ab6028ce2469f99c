.groups-heading { padding-top: 1rem; border-top: 1px solid var(--border) }
.group { display: grid; gap: .6rem; padding: .8rem; border: 1px solid var(--border); border-radius: var(--radius) }
.group input { width: 100%; min-width: 0 }
.group-name { display: grid; grid-template-columns: 1fr auto auto; gap: .6rem; align-items: start }
.group-name output { margin-top: .5rem }
.group-hours { display: grid; grid-template-columns: repeat(auto-fill, minmax(8rem, 1fr)); gap: .6rem }
.group-hours > div { display: grid; align-content: end }
.group-hours label { font-weight: normal; overflow-wrap: anywhere }
