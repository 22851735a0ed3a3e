.history { display: grid; grid-template-columns: minmax(0, 1fr); gap: 0.75rem; }
h2 { margin: 0; font: 700 1.25rem var(--font-heading); }
p { margin: 0; color: var(--muted-foreground); }

.ladder {
  display: grid;
  grid-template-columns: repeat(auto-fit, minmax(clamp(6.5rem, 14vw, 9rem), 1fr));
  gap: 1rem;
  margin: 0.25rem 0 1rem;
  padding: 0;
  list-style: none;
}

li { display: grid; align-content: start; margin: 0; }
li :global(.towel) { overflow: hidden; margin-bottom: 0.5rem; border-radius: 6px; }
li[aria-current] :global(.towel) { outline: 3px solid var(--foreground); outline-offset: 2px; }
li b { display: flex; align-items: center; gap: 0.5rem; }

footer { display: flex; flex-wrap: wrap; align-items: center; justify-content: space-between; gap: 0.5rem; }
