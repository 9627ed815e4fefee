.thumbnail { display: block; width: 100%; height: auto }
.subject { fill: none; stroke: var(--marker); stroke-width: 2; vector-effect: non-scaling-stroke }
.note { display: block; padding: 4px 6px; border-top: 1px solid var(--border); color: var(--foreground); font-size: 11px; line-height: 1.3 }
.note b { display: block }
