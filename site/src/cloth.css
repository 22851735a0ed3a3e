.towel { position: relative; display: grid; isolation: isolate; }
.towel svg { display: block; width: 100%; height: auto; }
.textures { position: absolute; width: 0; height: 0; }

path { fill: none; stroke-linecap: round; }

.shadow { stroke: rgb(0 0 0 / 0.3); stroke-width: 9.6; }
.body { stroke-width: 8.4; }
.shade { stroke: rgb(0 0 0 / 0.13); stroke-width: 8.4; }
.core { stroke-width: 6; }
.sheen { stroke: rgb(255 255 255 / 0.1); stroke-width: 3; }
.twist { stroke-width: 8.4; }

.pile { mix-blend-mode: overlay; opacity: 0.8; }
.loop-shadow { stroke: rgb(0 0 0 / 0.55); stroke-width: 1.7; }
.loop { stroke: rgb(255 255 255 / 0.55); stroke-width: 1.1; }

.band { position: relative; overflow: hidden; background-color: inherit; }

.bare-warp {
  position: absolute;
  inset: 0;
  border-top: 3px solid #d9c9a0;
  background-color: inherit;
  background-image: linear-gradient(90deg, #000a 15%, #0002 30%, #fff2 50%, #0002 70%, #000a 85%);
  background-size: calc(100% / var(--ends)) 100%;
  translate: 0 100%;
  opacity: 0;
  pointer-events: none;
  animation: weave 0.9s steps(var(--picks));
}

.shuttle {
  position: absolute;
  top: 1.5%;
  width: 20%;
  height: 5%;
  background: linear-gradient(#e9bd78, #9a6126);
  clip-path: polygon(0 50%, 18% 0, 82% 0, 100% 50%, 82% 100%, 18% 100%);
  animation: fly 0.18s linear 5 alternate;
}

@keyframes weave { from { translate: 0 0; opacity: 1; } to { opacity: 1; } }
@keyframes fly { from { translate: -100% 0; } to { translate: 500% 0; } }

@media (prefers-reduced-motion: reduce) {
  .bare-warp { display: none; }
}
