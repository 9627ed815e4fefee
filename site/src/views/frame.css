.frame { position: relative }

.canvas {
  display: block;
  width: 100%;
  border-radius: 8px;
  box-shadow: 0 0 0 1px #0000001a, 0 10px 30px -10px #0005;
  user-select: none;
}

/* A pin's point is its bottom left corner, and a marker's is its top left. */
.spot { position: absolute; z-index: 2; translate: 0 -100%; scroll-margin-block: 120px }
.spot.hanging { translate: none }
.spot:hover, .spot:focus-within { z-index: 3 }
.spot:has(:global([aria-pressed="true"])) { z-index: 5 }
