.bench {
  display: grid;
  grid-template-columns: minmax(0, 1fr) 21rem;
  align-items: start;
  gap: 1rem 1.5rem;
}

.cloth {
  position: relative;
  container-type: inline-size;
  overflow: hidden;
  border-radius: 6px;
  box-shadow: 0 10px 28px -10px rgb(30 20 0 / 0.55);
}

.cloth :global(.towel) { width: 100cqw; }
.cloth :global(#sample) { cursor: crosshair; pointer-events: auto; }

.ticket { display: grid; gap: 0.6rem; }

h3 { display: flex; align-items: center; gap: 0.5rem; margin: 0; font-size: 1.05rem; }

.step {
  display: grid;
  place-items: center;
  width: 1.4rem;
  height: 1.4rem;
  border-radius: 50%;
  background: var(--foreground);
  color: var(--sheet);
  font: 600 0.8rem var(--font-sans);
}

@media (max-width: 52rem) {
  .bench { grid-template-columns: minmax(0, 1fr); }
}
