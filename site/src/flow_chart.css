.chart { display: grid; grid-template-columns: min(36%, 18rem) minmax(0, 1fr) min(30%, 11rem); direction: ltr; print-color-adjust: exact; break-inside: avoid }
ul { position: relative; margin: 0; padding: 0; list-style: none }
li { position: absolute; inset-inline: 0; display: flex; align-items: center; gap: .6rem; margin: 0 }
.sources li { --subject: var(--muted-foreground); flex-direction: row-reverse; text-align: right }
.chart .spare { --subject: var(--input) }

.words { display: grid; min-width: 0; line-height: 1.15 }
b { display: -webkit-box; -webkit-box-orient: vertical; -webkit-line-clamp: 2; overflow: hidden; overflow-wrap: anywhere; font-weight: 550 }
small { color: var(--muted-foreground) }

/* The hatching shows through where hours are missing. */
.bar {
  flex: none; width: 12px; height: 100%; overflow: hidden; border-radius: 2px;
  box-shadow: inset 0 0 0 1px var(--subject);
  background: repeating-linear-gradient(135deg, transparent 0 4px, var(--subject) 4px 5px);
}
.bar span { display: block; background: var(--subject) }

svg { width: 100%; height: 100%; min-height: 0 }
path { fill: var(--subject); opacity: .32; transition: opacity .15s }
path:hover { opacity: .7 }

@media (width < 40rem) { .words { font-size: .85em } }
