.columns { align-items: start }
.subject-row { display: grid; grid-template-columns: auto 1fr 7rem auto; gap: .6rem; align-items: start }
.subject-row .dot { margin-top: .8rem }
.subject-row input { width: 100% }
.buttons { display: flex }

@media (width < 40rem) {
  .subject-row { grid-template-columns: auto 1fr 7rem; row-gap: .2rem }
  .buttons { grid-column: 2 / -1; justify-content: end }
}

/* Ten groups make a long form, so Save stays in view, above a phone's nav. The top bar is 3.25rem. */
.saving {
  position: sticky; bottom: calc(var(--look-bars) - 3.25rem); justify-content: end;
  padding-block: .6rem; border-top: 1px solid var(--border); background: var(--card);
}
