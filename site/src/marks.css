.meter { display: flex; gap: 2px; height: var(--meter-height, .9rem) }
.meter i { flex: 1; border-radius: 3px; background: var(--accent) }
.meter i.on { background: var(--subject); print-color-adjust: exact }

.subject-chip {
  display: inline-flex; align-items: center; gap: .4em; padding: .1em .6em;
  border: 1px solid transparent; border-radius: 1em; font-size: .92em; overflow-wrap: anywhere;
  background: color-mix(in oklab, var(--subject) 14%, transparent);
}
.subject-chip.spare { border: 1px dashed var(--input); background: none; color: var(--muted-foreground) }

.person { display: inline-flex; align-items: center; gap: .5rem }
