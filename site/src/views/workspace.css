.mockup-pane { display: flex; flex-direction: column; height: 100% }
.one-column { display: grid; grid-template: minmax(0, 3fr) minmax(0, 2fr) / minmax(0, 1fr); height: 100%; min-height: 540px; overflow: visible }
.one-column > :global(*) { min-width: 0; max-width: none; overflow: visible }
.one-column > :global([role="separator"]) { display: none }
.one-column .mockup-pane { border-bottom: 1px solid var(--border) }
