.plan { display: block; width: 100%; height: auto; overflow: visible; }
.lines { fill: none; stroke: var(--rule); vector-effect: non-scaling-stroke; }

circle { fill: var(--primary-text); }
.gone { fill: none; stroke: var(--wrong); stroke-width: 1.2; }
.astray { fill: var(--wrong); }

text { fill: var(--foreground); font-weight: 600; text-anchor: middle; dominant-baseline: central; }
