g { pointer-events: none; }

rect { fill: none; vector-effect: non-scaling-stroke; }
.target { fill: transparent; cursor: crosshair; pointer-events: auto; }
.under { stroke: rgb(0 0 0 / 0.55); stroke-width: 4; }
.over { stroke: var(--chalk); stroke-width: 2; }
.mark circle { fill: var(--chalk); stroke: rgb(0 0 0 / 0.6); stroke-width: 0.6; }
.rings circle { fill: rgb(0 0 0 / 0.25); stroke: var(--flaw); stroke-width: 1.5; }
