.mockup-pane { display: flex; flex-direction: column; height: 100% }
.stacked { display: grid; grid-template: minmax(0, 3fr) minmax(0, 2fr) / minmax(0, 1fr); height: 100%; min-height: 540px }
.stacked .mockup-pane { border-bottom: 1px solid var(--border) }
