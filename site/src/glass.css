.glass {
  position: relative;
  display: grid;
  height: calc(10.5rem - 2.5rem * var(--tightness, 0)); /* The ticket sets that, in bench.css. */
  overflow: hidden;
  border: 4px solid #b8934a;
  border-radius: 12px;
  background: #26231e;
}

#glass { position: absolute; width: 100%; height: 100%; }

p {
  display: grid;
  place-content: center;
  justify-items: center;
  gap: 0.5rem;
  margin: 0;
  padding-inline: 2.5rem;
  color: #eadfc6;
  text-align: center;
}

p :global(svg) { width: 1.75rem; height: 1.75rem; }

.move {
  position: absolute;
  inset: 0.25rem;
  display: grid;
  place-items: center;
  width: 2.25rem;
  height: 2.25rem;
  min-height: 0;
  margin: auto;
  padding: 0;
  border-radius: 50%;
  background: rgb(20 18 14 / 0.75);
  color: white;
}

.move:hover { background: black; }
.move:focus-visible { outline-color: var(--chalk); outline-offset: -2px; }
.to-up { margin-top: 0; }
.to-down { margin-bottom: 0; rotate: 180deg; }
.to-left { margin-left: 0; rotate: -90deg; }
.to-right { margin-right: 0; rotate: 90deg; }
