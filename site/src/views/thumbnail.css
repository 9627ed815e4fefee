.thumbnail { display: block; width: 100%; height: auto }
.subject { fill: #6441e614; stroke: var(--marker); stroke-width: 2; vector-effect: non-scaling-stroke }
