.bench {
  display: grid;
  grid-template-columns: minmax(0, 1fr) 21rem;
  grid-template-rows: auto 1fr;
  align-items: start;
  gap: 1rem 1.5rem;
}

.beside { grid-row: span 2; display: grid; gap: 0.5rem; }
details { padding-inline: 1rem; border: 0; }

/* --tightness is 1 where the ticket has to save room, and 0 elsewhere. The pick glass reads it too. */
.ticket {
  --tightness: 0;
  display: grid;
  gap: calc(0.6rem - 0.15rem * var(--tightness));
  padding-block: calc(1rem - 0.25rem * var(--tightness));
}

/* A test's ticket has more to say, and its buttons should still be in view on a tablet. */
.ticket.tight { --tightness: 1; }

h3 { display: flex; align-items: center; gap: 0.5rem; margin: 0; font-size: 1.05rem; }

.step {
  display: grid;
  place-items: center;
  width: 1.4rem;
  height: 1.4rem;
  border-radius: 50%;
  background: var(--foreground);
  color: var(--sheet);
  font: 600 0.8rem var(--font-sans);
}

.message {
  margin: 0;
  padding: 0.5rem 0.75rem;
  border: 1px dashed var(--input);
  border-radius: 8px;
  font: italic 1.05rem/1.4 var(--font-heading);
  text-align: center;
}

.message.muted { font: 0.9rem/1.47rem var(--font-sans); }

/* It keeps its room while it's empty, so that nothing moves under her finger as it comes and goes. */
.unsent { display: flex; align-items: center; justify-content: center; gap: 0.4rem; min-height: 1lh; margin: 0; font-weight: 600; }

.or { display: flex; align-items: center; gap: 0.75rem; color: var(--muted-foreground); font-size: 0.85rem; }
.or::before, .or::after { content: ""; flex: 1; border-top: 1px solid var(--rule); }

@media (max-width: 52rem) {
  .bench { grid-template: none / minmax(0, 1fr); }
  .beside { grid-row: auto; }
}

@media (max-width: 52rem), (max-height: 46rem) {
  .ticket { --tightness: 1; padding-inline: 0.75rem; }
  .or { display: none; }
}
