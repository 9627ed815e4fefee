/* The mockups have their own brand, which stays the same in dark mode. */
.mockup {
  --ink: #1e2b25;
  --soft-ink: #64706a;
  --pine: #1f5a45;
  --line: #ddd6c8;
  color: var(--pine);
  /* rules/typesetting.stet has the widths of these fonts' letters. */
  font-family: Helvetica, Arial, "Liberation Sans", sans-serif;
  letter-spacing: 0;
  text-rendering: geometricPrecision;
}

.on-forest { --ink: #f6f1e6; --soft-ink: #a9c4b7; color: var(--ink) }

text { fill: var(--ink); dominant-baseline: central }
.bold { font-weight: 700 }
.type-lead, .type-caption, .type-fine_print { fill: var(--soft-ink) }

.surface-clear { fill: none }
.surface-paper { fill: #fdfbf6 }
.surface-sand { fill: #f3eddf }
.surface-forest { fill: #17382d }
.surface-card { fill: #fff; stroke: var(--line) }

.entry, .control rect { fill: #fff; stroke: #c9c1b0 }
.control text { text-anchor: middle }
.solid rect { fill: var(--pine); stroke: none }
.solid text { fill: #fff }
.outline rect { fill: none; stroke: var(--pine) }
.outline text { fill: var(--pine) }
.faint rect { fill: #ebe5d6; stroke: none }
.faint text { fill: #b0a893 }

.glyph-star { color: #d99a1e }
.glyph-star :global(svg) { fill: currentColor }
