@import "stet/look";

@palette { color: #2f5bb7 }

:root { --radius: 10px; --font-heading: Charter, "Bitstream Charter", "Iowan Old Style", Georgia, serif }

.short { max-width: 28rem }
.doorway { padding-top: 10vh }
.doorway > header { display: grid; justify-items: center; gap: .5rem; text-align: center }
.doorway > header svg { width: 3rem; height: 3rem; color: var(--primary-text) }
.doorway > header strong { font: 700 1.9rem/1.2 var(--font-heading) }

.sign-in { width: 100%; max-width: 24rem; margin-inline: auto }
.signed-out { visibility: hidden }
.sign-in-again { width: 26rem; border: 0; background: none; box-shadow: none }
.sign-in-again[open] { display: grid; gap: 1rem }
.sign-in-again > .row { order: -1 }
.sign-in-again::backdrop { background: var(--background) }

.year-picker { display: flex; align-items: center; gap: .25rem; font-variant-numeric: tabular-nums }

/* A subject has the same color on every screen, which comes from its place in the year's list. */
.subject-0, .subject-8 { --subject: var(--chart-1) }
.subject-1, .subject-9 { --subject: var(--chart-2) }
.subject-2, .subject-10 { --subject: var(--chart-3) }
.subject-3, .subject-11 { --subject: var(--chart-4) }
.subject-4 { --subject: var(--chart-5) }
.subject-5 { --subject: var(--chart-6) }
.subject-6 { --subject: var(--chart-7) }
.subject-7 { --subject: var(--chart-8) }
.dot { display: inline-block; flex: none; width: .65em; height: .65em; border-radius: 50%; background: var(--subject) }
.chips { display: inline-flex; flex-wrap: wrap; gap: .3rem }
.under { display: block; color: var(--muted-foreground); font-weight: normal }

/* A table would otherwise grow to fit its longest word. The least width keeps short words whole. */
td.wrap, td.group { overflow-wrap: anywhere }
@media (width >= 48rem) { td.wrap { min-width: 12rem } td.group { min-width: 7rem; white-space: normal } }
th { max-width: 11rem; white-space: normal; overflow-wrap: break-word }

/* A question may have a paragraph for each thing that it's about. */
dialog p { white-space: pre-line; overflow-wrap: anywhere }

/* What the page scrolls to stays clear of the requirements' Save, and of a phone's nav. */
form:has(.saving) :is(input, button, .form-error) { scroll-margin-bottom: 8rem }
