/* A finger that starts upward or downward scrolls, and one that starts sideways drags a box. */
.surface, .strip-surface { position: absolute; cursor: crosshair; touch-action: pan-y pinch-zoom }

/* A box can begin as far as 24 px above or below the frames, and this takes in that last pixel. */
.surface { inset: calc(var(--caption-height) + var(--headroom) - 25px) -50vw -25px }
.strip-surface { inset: 0 0 -1px }
