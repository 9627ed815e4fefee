.mark { position: absolute; border-radius: 3px; pointer-events: none }

/* It has no tint, which would change the very colors that are under review. */
.chosen { outline: 2px solid var(--marker); outline-offset: 1px }
.candidate { z-index: 4; outline: 1.5px solid var(--marker) }
.enclosed { background: #6441e61a }
.dragged { z-index: 4; border: 1.5px dashed var(--marker); border-radius: 0; background: #6441e60d }

.name {
  position: absolute;
  bottom: calc(100% + 3px);
  left: -2px;
  padding: 1px 6px;
  border-radius: 4px;
  background: var(--marker);
  color: #fff;
  font-size: 11px;
  font-weight: 600;
  white-space: nowrap;
}

.name.from-right { right: -2px; left: auto }
