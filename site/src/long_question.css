.long-question[open] { display: flex; flex-direction: column; gap: .75rem; width: 44rem }
.long-question > * { margin: 0; overflow-wrap: anywhere }
footer { display: flex; flex-wrap: wrap; justify-content: end; gap: .5rem }

.lists { overflow-y: auto; border-block: 1px solid var(--border) }
.lists h3 {
  position: sticky; top: 0; display: flex; justify-content: space-between; align-items: start; gap: .5rem;
  margin: 0; padding-block: .5rem; background: var(--card);
}
.lists .badge { flex: none }
.lists ul {
  display: grid; grid-template-columns: repeat(auto-fill, minmax(12rem, 1fr)); gap: .5rem 1rem;
  margin: 0 0 .75rem; padding: 0; list-style: none;
}
