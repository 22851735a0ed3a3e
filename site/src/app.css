.masthead { display: flex; flex-wrap: wrap; align-items: center; gap: 0.5rem 2rem; }

h1 { display: flex; align-items: center; gap: 0.6rem; margin: 0; font-size: clamp(1.2rem, 4vw, 1.5rem); }
h1 img { width: 2rem; height: 2rem; }

.level { display: flex; align-items: center; gap: 0.6rem; margin: 0 0 0 auto; font-weight: 600; }
.rungs { display: flex; gap: 3px; }
.rungs i { width: 7px; height: 1.4rem; border-radius: 4px; background: var(--rule); }
.rungs .reached { background: var(--primary-text); }

@media (max-width: 32rem) {
  .masthead { gap: 0 0.5rem; }
  h1 { flex: 1 1 0; gap: 0.4rem; font-size: 1.1rem; }
  nav { flex: 1 0 100%; order: 1; }
  h1 img { width: 1.6rem; height: 1.6rem; }
  .rungs { display: none; }
}
