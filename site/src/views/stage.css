.stage {
  flex: 1;
  min-height: 0;
  overflow: auto;
  scrollbar-gutter: stable;
  background: radial-gradient(var(--accent) 1px, #0000 1.5px) 0 0 / 18px 18px var(--secondary);
}

.mat { padding: 8px 24px 32px; overflow-x: clip }

.frames {
  --caption-height: 36px;
  position: relative;
  display: flex;
  justify-content: space-between;
  align-items: start;
  margin-inline: auto;
}

figure { container-type: inline-size; margin: 0 }

figcaption {
  display: flex;
  align-items: center;
  gap: 5px;
  height: var(--caption-height);
  margin: 0;
  color: var(--muted-foreground);
  font-size: 12px;
  font-variant-numeric: tabular-nums;
  white-space: nowrap;
}

figcaption :global(svg) { flex: none }

.tray {
  display: flex;
  align-items: center;
  gap: 4px;
  margin-left: auto;
  padding: 4px;
  overflow: auto hidden;
  scrollbar-width: thin;
}

.tray > div { scroll-margin-block: 40px }

.thread { position: absolute; z-index: 1; top: var(--caption-height); left: 0; width: 100%; pointer-events: none }

.thread path {
  fill: none;
  stroke: var(--marker);
  stroke-width: 2;
  stroke-dasharray: 1 6;
  stroke-linecap: round;
  vector-effect: non-scaling-stroke;
}

@container (width < 260px) {
  .tray-label { display: none }
}
