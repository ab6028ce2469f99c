.columns { align-items: start }
.subject-row { display: grid; grid-template-columns: auto 1fr 7rem auto; gap: .6rem; align-items: start }
.subject-row .dot { margin-top: .8rem }
.subject-row input { width: 100% }
