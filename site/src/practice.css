.practice {
  display: grid;
  grid-template-columns: minmax(0, 1fr) 21rem;
  align-items: start;
  gap: 0.75rem 1.5rem;
}

header { grid-column: 1 / -1; display: flex; flex-wrap: wrap; align-items: baseline; gap: 0 0.75rem; }
h2 { margin: 0; font: 700 1.25rem var(--font-heading); }
header p { margin: 0; color: var(--muted-foreground); }

figure { margin: 0; }
figcaption { margin-top: 0.75rem; }

.controls { display: grid; gap: 0.75rem; }

/* The height is fixed, so that the controls below stay still while the words change. */
.effect { min-height: 9.5rem; padding-block: 0.75rem; border-block: 1px solid var(--rule); }
.effect p { margin: 0.25rem 0 0; }

@media (max-width: 52rem) {
  .practice { grid-template-columns: minmax(0, 1fr); }
}
