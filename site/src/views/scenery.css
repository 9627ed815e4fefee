.rounded { clip-path: inset(0 round 12px) view-box }

.dawn { --sky: #fbdcb9; --sun: #fff6df; --peaks: #d9a394; --hills: #7f9a82; --water: #a9c8c2; --shore: #3f6b53; --pine: #1f4636 }
.lake { --sky: #c6e4ee; --sun: #fffbe6; --peaks: #8fb0c4; --hills: #6ba184; --water: #6db1c6; --shore: #47805a; --pine: #225640 }
.dusk { --sky: #e7a9a4; --sun: #ffe3b3; --peaks: #8f6f9c; --hills: #5d5580; --water: #b78ba3; --shore: #3c3b5e; --pine: #272845 }
.snow { --sky: #dbe6f2; --sun: #ffffff; --peaks: #a9bbd3; --hills: #e9f0f7; --water: #b5cfe2; --shore: #ffffff; --pine: #48687a }
.autumn { --sky: #f8e7bd; --sun: #f4b34e; --peaks: #cfa676; --hills: #cf7f3e; --water: #a5bdb0; --shore: #96562c; --pine: #6b3a22 }
.night { --sky: #1e2c50; --sun: #eef0dc; --peaks: #384b78; --hills: #27395e; --water: #34507e; --shore: #17253f; --pine: #0e182c }

/* These face the other way, so that a row of photos doesn't look stamped out. */
.autumn, .night, .dusk { transform: translateX(600px) scaleX(-1) }

.sky { fill: var(--sky) }
.sun { fill: var(--sun) }
.peaks { fill: var(--peaks) }
.snowcap { fill: #fff; opacity: 0.75 }
.hills { fill: var(--hills) }
.water { fill: var(--water) }
.ripples { stroke: #fff; stroke-width: 3; stroke-linecap: round; opacity: 0.4 }
.shore { fill: var(--shore) }
.pine { fill: var(--pine) }
.wall { fill: #a5502f }
.window { fill: #ffd982 }
.roof { fill: none; stroke: #33231d; stroke-width: 7; stroke-linejoin: round; stroke-linecap: round }

.road { fill: none; stroke: #fff; stroke-width: 6 }
.price-tag rect { fill: #17382d }
.price-tag text { fill: #fff; font-size: 14px; font-weight: 700; text-anchor: middle }
