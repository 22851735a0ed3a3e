.sitting { display: grid; grid-template-columns: minmax(0, 1fr); gap: 0.75rem; }

.answers, .hand-in { display: flex; flex-wrap: wrap; align-items: center; justify-content: space-between; gap: 0.5rem 0.75rem; }
.hand-in span, p { margin: 0; color: var(--muted-foreground); }

.answer-tags { flex: 0 1 44rem; display: grid; grid-template-columns: repeat(20, minmax(0, 1fr)); gap: 0.3rem; margin: 0; padding: 0; list-style: none; }
li { margin: 0; border-radius: 7px; }
li[aria-current] { outline: 2px solid var(--foreground); outline-offset: 1px; }

li button {
  display: grid;
  place-content: center;
  justify-items: center;
  gap: 0.1rem;
  width: 100%;
  height: 2.25rem;
  min-height: 0;
  padding: 0;
  border: 1px solid var(--input);
  border-radius: inherit;
  font-size: 0.8rem;
  line-height: 1;
}

li :global(svg) { width: 0.8rem; height: 0.8rem; }

/* These keep clear of a verdict's green and red, which would say right and wrong. */
.unanswered { color: var(--muted-foreground); }
li .passed { border-color: var(--primary-text); background: color-mix(in srgb, var(--primary-text) 15%, transparent); }
li .rejected { border-color: var(--primary-text); background: var(--primary-text); color: var(--sheet); }

@media (max-width: 44rem) {
  .answer-tags { grid-template-columns: repeat(10, minmax(0, 1fr)); }
  .hand-in { flex: 1 0 100%; }
}
