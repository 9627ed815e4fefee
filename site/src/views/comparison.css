.comparison { display: grid; grid-template-columns: minmax(0, 1fr); gap: 10px; padding-top: 14px; border-top: 1px solid var(--border); overflow-wrap: anywhere }

h3, h4, h5, p { margin: 0 }
h3 { font-size: 15px }
h4 { font-size: 13px }
h5 { color: var(--muted-foreground); font-size: 12px }
header { display: flex; align-items: center; justify-content: space-between; margin-bottom: 4px }

ul { display: grid; grid-template-columns: minmax(0, 1fr); gap: 8px; margin: 0; padding: 0; list-style: none }

li {
  display: grid;
  grid-template-columns: minmax(0, 1fr) auto;
  align-items: center;
  gap: 6px 12px;
  margin: 0;
  padding: 10px 12px;
  border: 1px solid var(--border);
  border-radius: 10px;
}

li > * { grid-column: 1 / -1 }
li > button { grid-area: 1 / 2 }
.heading { grid-area: 1 / 1; display: flex; align-items: center; gap: 8px }
.members { display: flex; flex-wrap: wrap; gap: 6px 14px }
.members > span { display: flex; align-items: center; gap: 6px }
.quoted { white-space: pre-wrap }
.passed-over { color: var(--muted-foreground); font-size: 13px; font-style: italic }
mark { background: light-dark(#ffe38f, #6b4e00) }

.versions { display: grid; grid-template-columns: repeat(auto-fit, minmax(min(220px, 100%), 1fr)); gap: 8px }
.version { display: grid; grid-template-rows: auto 1fr; gap: 4px; padding: 8px 10px; border-radius: 8px; background: var(--muted) }
