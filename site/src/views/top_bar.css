.top-bar {
  display: flex;
  flex-wrap: wrap;
  align-items: center;
  gap: 0 32px;
  padding-inline: 20px 12px;
  border-bottom: 1px solid var(--border);
}

h1 { display: flex; align-items: center; gap: 6px; min-height: 48px; margin: 0; font-size: 18px }
h1 :global(svg) { color: var(--primary-text) }

.page-tabs { margin: 0; border: 0; box-shadow: none }
.page-tabs :global([role="tab"]) { min-height: 48px }

.tools { display: flex; align-items: center; gap: 2px; margin-left: auto }

@media (width < 940px) {
  .page-tabs { order: 1; flex-basis: 100%; min-width: 0; overflow-x: auto }
  .page-tabs :global([role="tab"]) { min-height: 38px }
}

@media (width < 540px) {
  .top-bar { column-gap: 0 }
  .tally, .page-tabs :global(svg) { display: none }
}

@media print {
  .top-bar { display: none }
}
