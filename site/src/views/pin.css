.pin, .marker {
  flex: none;
  display: grid;
  place-content: center;
  min-width: 0;
  min-height: 0;
  padding: 0;
  border: 2px solid #fff;
  border-radius: 11px 11px 11px 2px;
  background: var(--severity);
  box-shadow: 0 1px 4px #0006;
  color: #fff;
  font-size: 11px;
  font-weight: 700;
  line-height: 1;
  cursor: pointer;
  transform-origin: bottom left;
  transition: scale 150ms;
}

.pin:hover { scale: 1.15 }
.pin[aria-pressed="true"] { box-shadow: 0 0 0 2px var(--marker), 0 2px 6px #0006 }

.is-unaffected { border-color: var(--severity); background: #fff; color: var(--severity) }
.is-resolved { border-color: #1b7f4b; background: #e2f6e9; color: #14633a }

/* A marker is a square stack of cards, so that its count isn't taken for a round pin's number. */
.marker { border-width: 1px; border-radius: 0 7px 7px; box-shadow: 2px 2px 0 var(--severity), 1px 2px 5px #0006 }
.marker.severity-none { --severity: #66707e; border-color: var(--severity); background: #fff; color: var(--severity) }

.gist { flex: 1; display: grid; max-width: min(18rem, 45vw); line-height: 1.2 }
.gist span { overflow: hidden; text-overflow: ellipsis; white-space: nowrap }
.gist small { font-size: 11px; color: var(--muted-foreground) }
