.surface { position: absolute; inset: 0; cursor: crosshair }
