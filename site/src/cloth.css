.towel { position: relative; display: grid; isolation: isolate; }
.towel svg { display: block; width: 100%; height: auto; }
.textures { position: absolute; width: 0; height: 0; }

path { fill: none; stroke-linecap: round; }

.shadow { stroke: rgb(0 0 0 / 0.3); stroke-width: 9.6; }
.body { stroke-width: 8.4; }
.shade { stroke: rgb(0 0 0 / 0.13); stroke-width: 8.4; }
.core { stroke-width: 6; }
.sheen { stroke: rgb(255 255 255 / 0.1); stroke-width: 3; }
.twist { stroke-width: 8.4; }

.pile { mix-blend-mode: overlay; opacity: 0.8; }
.loop-shadow { stroke: rgb(0 0 0 / 0.55); stroke-width: 1.7; }
.loop { stroke: rgb(255 255 255 / 0.55); stroke-width: 1.1; }
