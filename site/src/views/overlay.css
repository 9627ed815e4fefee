.mark { position: absolute; border-radius: 3px; pointer-events: none }
.chosen { outline: 2px solid var(--marker); outline-offset: 1px; background: #6441e614 }
