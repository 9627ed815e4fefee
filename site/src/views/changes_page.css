.changes-page { position: relative; outline: 0 }
.paper { display: grid; grid-template-columns: minmax(0, 1fr); gap: 20px; max-width: 1020px; margin-inline: auto; padding: 28px 20px 60px }

header, .filters { display: flex; flex-wrap: wrap; align-items: center; justify-content: space-between; gap: 12px }
h2 { margin: 0; font-size: 28px }
h3 { margin: 0 0 2px; font-size: 17px }

.tally { display: grid; grid-template-columns: repeat(4, 1fr); gap: 10px; margin: 0 }
.tally div { padding: 10px 12px; border-radius: 10px; background: color-mix(in srgb, var(--severity) 11%, var(--background)) }
.tally dt { font-size: 13px }
.tally dd { margin: 0; color: color-mix(in srgb, var(--severity) 75%, var(--foreground)); font-size: 26px; font-weight: 700; line-height: 1.1 }

section { display: grid; grid-template-columns: 190px minmax(0, 1fr); gap: 12px 24px; padding-top: 20px; border-top: 1px solid var(--border) }
ul { display: grid; gap: 18px; margin: 0; padding: 0; list-style: none }
li { display: flex; flex-wrap: wrap; align-items: start; gap: 10px 16px; margin: 0; break-inside: avoid }

.picture { flex: none; width: 168px; padding: 0; overflow: hidden; border: 1px solid var(--border); border-radius: 8px; background: var(--secondary) }
.picture:hover { border-color: var(--ring) }

.about { flex: 1 1 260px; display: grid; gap: 8px }
.heading { display: flex; align-items: center; gap: 8px }
.heading strong { overflow-wrap: anywhere }
.source { flex: auto; color: var(--muted-foreground); font-size: 13px; overflow-wrap: anywhere }
.actions { display: flex; flex-wrap: wrap; align-items: center; justify-content: space-between; gap: 4px }
.actions > button { min-height: 26px; font-size: 12px }
.words { margin: 0; white-space: pre-wrap; overflow-wrap: anywhere }

/* A long joined row may run over the page, but its title stays with its first remark. */
.joined { display: grid; grid-template-columns: minmax(0, 1fr); gap: 12px; break-inside: auto }
.joined > .about { break-inside: avoid; break-after: avoid }
.joined h4 { flex: 1; margin: 0; font-size: 16px; white-space: pre-wrap; overflow-wrap: anywhere }
.joined > ul { gap: 12px; padding-left: 14px; border-left: 3px solid var(--border) }

@media screen {
  .changes-page { overflow-y: auto; scrollbar-gutter: stable; scroll-padding-top: 60px }
  .standing { display: none }
}

@media (width < 760px) {
  section { grid-template-columns: minmax(0, 1fr) }
}

@media (width < 540px) {
  .exports { gap: 6px 0 }
  .heading { flex-wrap: wrap; row-gap: 2px }
  .source { order: 1; flex-basis: 100% }
}

@media print {
  .filters, .exports, .retitle, .actions { display: none }

  /* A row doesn't name its component, so the heading stays with the first. In a grid, the browser
     doesn't always keep to that. */
  .paper, section, ul, .joined { display: block }
  section > div { margin-bottom: 12px; break-inside: avoid; break-after: avoid }
  .tally, section, .empty { margin-top: 20px }
  li + li { margin-top: 18px }
  .joined > ul, .joined li + li { margin-top: 12px }
  .left-out { display: block; margin-top: 12px }
}
