.width-bar {
  container-type: inline-size;
  display: flex;
  flex-wrap: wrap;
  align-items: center;
  gap: 8px 14px;
  padding: 10px 20px;
  border-bottom: 1px solid var(--border);
  background: var(--background);
}

.ruler { position: relative; flex: 1 1 240px; height: 34px }

/* The margins are half the thumb, so that each range begins just where the thumb enters it. */
.ranges { display: flex; height: 25px; margin-inline: 8px; border-bottom: 2px solid var(--input) }

.ranges span {
  flex-basis: 0;
  min-width: 0;
  padding-left: 6px;
  border-left: 1px solid var(--input);
  background: repeating-linear-gradient(90deg, #0000 0 9px, var(--border) 0 10px) bottom / 100% 6px no-repeat;
  color: var(--muted-foreground);
  font-size: 11px;
  line-height: 14px;
}

.ranges .current { background-color: var(--selected); color: var(--primary-text); font-weight: 600 }

input {
  appearance: none;
  position: absolute;
  inset: 0;
  width: 100%;
  height: 100%;
  margin: 0;
  padding: 14px 0 0;
  background: none;
  cursor: ew-resize;
}

input::-webkit-slider-runnable-track { background: none }
input::-moz-range-track { background: none }
.idle input { filter: grayscale(1) }

@container (width < 680px) {
  .device-name { display: none }
}
