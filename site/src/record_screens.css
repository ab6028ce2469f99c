hgroup, .alert { overflow-wrap: anywhere }
.subjects { display: grid; grid-template-columns: repeat(auto-fit, minmax(15rem, 1fr)); gap: 1rem; padding: 0; list-style: none }
.subjects li { display: grid; align-content: start; gap: .6rem }
.subjects h3, .subjects p { margin: 0; overflow-wrap: anywhere }
.hint { display: grid; grid-template-columns: auto 1fr; gap: .4rem; font-size: .9em }
.subjects .row { flex-wrap: nowrap; align-items: start }
.subjects .badge { flex: none }
.alert { max-width: none }
