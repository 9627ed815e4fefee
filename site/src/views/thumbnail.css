.thumbnail { display: block; width: 100%; height: auto }
.subject { fill: none; stroke: var(--marker); stroke-width: 2; vector-effect: non-scaling-stroke }
