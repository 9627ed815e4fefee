/* A finger that starts upward or downward scrolls, and one that starts sideways drags a box. */
.surface { position: absolute; cursor: crosshair; touch-action: pan-y pinch-zoom }
