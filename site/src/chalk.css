g { pointer-events: none; }

rect, .rings circle, .ring-edges circle { fill: none; vector-effect: non-scaling-stroke; }
.target { fill: transparent; cursor: crosshair; pointer-events: auto; }
.mark circle { fill: var(--chalk); stroke: rgb(0 0 0 / 0.6); stroke-width: 0.6; }

/* Where --zoom is set, the lines stay as thin on the screen while the cloth grows. */
.under { stroke: rgb(0 0 0 / 0.55); stroke-width: calc(4px / var(--zoom, 1)); }
.over { stroke: var(--chalk); stroke-width: calc(2px / var(--zoom, 1)); }
.ring-edges circle { stroke: black; stroke-width: calc(4px / var(--zoom, 1)); }
.rings circle { stroke: var(--ring-chalk); stroke-width: calc(2px / var(--zoom, 1)); }
