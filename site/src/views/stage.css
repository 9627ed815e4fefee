.stage {
  flex: 1;
  min-height: 0;
  overflow: auto;
  scrollbar-gutter: stable;
  background: radial-gradient(var(--accent) 1px, #0000 1.5px) 0 0 / 18px 18px var(--secondary);
}

.mat { padding: 0 24px 32px; overflow-x: clip }

.frames {
  --caption-height: 36px;
  /* Between the strip and the frame, there's room for a pin that points at the frame's top edge. */
  --headroom: 26px;
  position: relative;
  display: flex;
  justify-content: space-between;
  align-items: start;
  margin-inline: auto;
}

/* Except on a strip or a pin, the pointer reaches the sheet that's behind all the frames. */
figure { container-type: inline-size; margin: 0; pointer-events: none }
figcaption, figure :global(.spot) { pointer-events: auto }

figcaption {
  position: sticky;
  z-index: 6;
  top: 0;
  background: var(--secondary);
  display: flex;
  align-items: center;
  height: var(--caption-height);
  margin: 0 0 var(--headroom);
  border-bottom: 1px solid var(--input);
  color: var(--muted-foreground);
  font-size: 12px;
  font-variant-numeric: tabular-nums;
  white-space: nowrap;
}

figcaption :global(svg) { flex: none }

.device, .tray, .tray-pins {
  display: flex;
  align-items: center;
  gap: 3px;
  padding: 3px;
}

.device { padding-right: 6px }
.tray { min-width: 0; margin-left: auto; padding: 0 }
.tray-pins { position: relative; overflow: auto hidden; scrollbar-width: thin }

/* A hidden pin has nothing to point at, so it's round, unlike a header's pin just below it. */
.tray :global(.pin) { border-radius: 11px; scroll-margin-inline: 3px }

.thread {
  position: absolute;
  z-index: 1;
  top: calc(var(--caption-height) + var(--headroom));
  left: 0;
  width: 100%;
  pointer-events: none;
}

.thread path {
  fill: none;
  stroke: var(--marker);
  stroke-width: 2;
  stroke-dasharray: 1 6;
  stroke-linecap: round;
  vector-effect: non-scaling-stroke;
}

@container (width < 260px) {
  .tray-label { display: none }
}

@container (width < 170px) {
  figcaption:has(.tray) .device :global(svg) { display: none }
}

@container (width < 120px) {
  figcaption:has(.tray) .device { display: none }
}

@container (width < 80px) {
  .tray > :global(svg) { display: none }
}
