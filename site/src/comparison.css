.comparison { display: grid; grid-template-columns: 1fr 1fr; gap: 1rem 1.5rem; }
.verdict, footer { grid-column: 1 / -1; }

.verdict {
  --tone: var(--wrong);
  display: flex;
  flex-wrap: wrap;
  align-items: center;
  gap: 0.75rem 1rem;
}

.verdict.right { --tone: var(--right); }
#verdict { flex: 1 1 14rem; }
#verdict p { margin: 0.15rem 0 0; }
h3 { margin: 0; color: var(--tone); font: 700 1.35rem var(--font-heading); }
.look-alike { font-weight: 600; }

.stamp {
  display: grid;
  place-items: center;
  width: 2.75rem;
  height: 2.75rem;
  border-radius: 50%;
  background: var(--tone);
  color: var(--sheet);
  font-size: 1.4rem;
}

figure { margin: 0; }
figcaption { display: flex; flex-wrap: wrap; gap: 0 0.6rem; margin-top: 0.6rem; color: inherit; font-size: 1rem; }

footer {
  display: flex;
  flex-wrap: wrap;
  align-items: center;
  justify-content: space-between;
  gap: 0.5rem 1rem;
  padding-top: 0.75rem;
  border-top: 1px solid var(--rule);
}

.difference { margin: 0; color: var(--muted-foreground); }
.bare :global(.chalk) { visibility: hidden; }

@media (max-width: 44rem) {
  .comparison { grid-template-columns: 1fr; }
  .verdict button { flex: 1 0 100%; }
}
