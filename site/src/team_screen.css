.progress { --meter-height: .4rem; display: grid; gap: .2rem; width: 6.5rem; max-width: 100%; font-variant-numeric: tabular-nums }
.stats { margin-bottom: 1.5rem }
