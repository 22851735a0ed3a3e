header { display: flex; flex-wrap: wrap; align-items: center; justify-content: space-between; gap: 0.5rem 1rem; }
hgroup { display: flex; flex-wrap: wrap; align-items: baseline; gap: 0 0.75rem; }
h2 { margin: 0; font: 700 1.25rem var(--font-heading); }
p { margin: 0; color: var(--muted-foreground); }

.verdict-tags { display: flex; flex-wrap: wrap; gap: 0.3rem; margin: 0; padding: 0; list-style: none; }

li {
  display: grid;
  place-items: center;
  width: 1.75rem;
  height: 1.75rem;
  margin: 0;
  border: 1px solid var(--input);
  border-radius: 7px;
  color: var(--muted-foreground);
  font-size: 0.8rem;
}

li.finer { border-style: dashed; border-radius: 50%; }
li:has(button) { border: 0; }
li[aria-current] { outline: 2px solid var(--foreground); outline-offset: 1px; color: var(--foreground); font-weight: 700; }

li button {
  display: grid;
  place-content: center;
  width: 100%;
  height: 100%;
  min-height: 0;
  padding: 0;
  border-radius: inherit;
  background: var(--wrong);
  color: var(--sheet);
}

li button.right { background: var(--right); }
