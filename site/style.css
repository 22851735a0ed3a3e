@import "stet/look";

@palette { color: #27437f; gray: warm }

:root {
  --font-heading: "Iowan Old Style", "Palatino Linotype", Palatino, Georgia, serif;
  --radius: 10px;
  --paper: light-dark(#f6f1e6, #171613);
  --sheet: light-dark(#fffdf8, #23211d);
  --rule: light-dark(#e0d7c4, #3b3831);

  /* These are drawn on cloth, so they're the same in the light and in the dark. */
  --chalk: #5ff2ff;
  --flaw: #ff6fd0;
  --ring-chalk: #b4ff1e;

  --cloth-shadow: 0 10px 24px -12px rgb(30 20 0 / 0.6);
  --right: light-dark(#1d7044, #72d6a0);
  --wrong: light-dark(#b02e35, #ff959a);
}

html, body { background: var(--paper); }

.page {
  display: grid;
  grid-template-columns: minmax(0, 1fr);
  gap: 1rem;
  max-width: 76rem;
  margin-inline: auto;
  padding: 1rem clamp(0.75rem, 3vw, 2rem) 3rem;
}

/* A narrower page has a shorter cloth, which a laptop can show whole. */
@media (max-height: 46rem) {
  .page { max-width: 67rem; }
}

.flaw { --chalk: var(--flaw); }

.sheet {
  --background: var(--sheet);
  padding: 1rem;
  border: 1px solid var(--rule);
  border-radius: 14px;
  background: var(--sheet);
}
