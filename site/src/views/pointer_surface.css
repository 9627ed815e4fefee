/* A finger that starts upward or downward scrolls, and one that starts sideways drags a box. */
.surface, .strip-surface { position: absolute; cursor: crosshair; touch-action: pan-y pinch-zoom }

/* A box can begin as far as 24 px above or below a frame, and this takes in that last pixel. */
.surface { inset-block: -25px }
.strip-surface { inset: 0 0 -1px }
