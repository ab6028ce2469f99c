.columns { align-items: start }
.subject-row { display: grid; grid-template-columns: auto 1fr 7rem auto; gap: .6rem; align-items: start }
.subject-row .dot { margin-top: .8rem }
.subject-row input { width: 100% }
.buttons { display: flex }

@media (width < 40rem) {
  .subject-row { grid-template-columns: auto 1fr 7rem; row-gap: .2rem }
  .buttons { grid-column: 2 / -1; justify-content: end }
}
