.stage {
  flex: 1;
  min-height: 0;
  overflow: auto;
  scrollbar-gutter: stable;
  padding: 8px 24px 32px;
  background: radial-gradient(var(--accent) 1px, #0000 1.5px) 0 0 / 18px 18px var(--secondary);
}

.frames {
  --caption-height: 36px;
  position: relative;
  display: flex;
  justify-content: space-between;
  align-items: start;
  margin-inline: auto;
}

figure { margin: 0 }

figcaption {
  display: flex;
  align-items: center;
  gap: 5px;
  height: var(--caption-height);
  margin: 0;
  color: var(--muted-foreground);
  font-size: 12px;
  font-variant-numeric: tabular-nums;
  white-space: nowrap;
}
