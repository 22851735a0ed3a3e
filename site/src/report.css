.report { display: grid; gap: 1rem; }

.summary { display: flex; flex-wrap: wrap; align-items: center; gap: 0.75rem 1.5rem; }
#summary { flex: 1 1 18rem; }
h3 { margin: 0; font: 700 1.6rem var(--font-heading); }
p { margin: 0.25rem 0 0; }
.due { font-weight: 600; }

.cleared { border-color: var(--right); background: color-mix(in srgb, var(--right) 8%, var(--sheet)); }
.cleared h3 { color: var(--right); }

.samples {
  display: grid;
  grid-template-columns: repeat(auto-fill, minmax(clamp(9rem, 20vw, 14rem), 1fr));
  gap: 1rem;
  margin: 0;
  padding: 0;
  list-style: none;
}

.long .samples { grid-template-columns: repeat(auto-fill, minmax(clamp(6rem, 14vw, 9rem), 1fr)); }

li { margin: 0; }
li button { display: grid; grid-template-columns: 1fr; justify-items: stretch; gap: 0; width: 100%; padding: 0; text-align: start; }
li :global(.towel) { overflow: hidden; margin-bottom: 0.4rem; border-radius: 6px; transition: translate 0.15s; }
li button:enabled:hover :global(.towel) { translate: 0 -3px; }
small { color: var(--wrong); }
.right small { color: var(--right); }
button:disabled small { color: inherit; }

@media (max-width: 44rem) {
  .summary button { flex: 1 0 100%; }
}
