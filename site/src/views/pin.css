.pin {
  flex: none;
  display: grid;
  place-content: center;
  width: auto;
  min-width: 22px;
  height: 22px;
  min-height: 0;
  padding: 0 3px;
  border: 2px solid #fff;
  border-radius: 11px 11px 11px 2px;
  background: var(--severity);
  box-shadow: 0 1px 4px #0006;
  color: #fff;
  font-size: 11px;
  font-weight: 700;
  line-height: 1;
  cursor: pointer;
  transform-origin: bottom left;
  transition: scale 150ms;
}

.pin:hover { scale: 1.15 }
.pin[aria-pressed="true"] { box-shadow: 0 0 0 2px var(--marker), 0 2px 6px #0006 }

.is-unaffected { border-color: var(--severity); background: #fff; color: var(--severity) }
.is-resolved { border-color: #1b7f4b; background: #e2f6e9; color: #14633a }
