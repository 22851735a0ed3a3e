.pattern-card { display: grid; grid-template-columns: 13rem minmax(0, 1fr); align-items: center; gap: 0.75rem 1.5rem; }
h3 { margin: 0; font-size: 1.05rem; }
p { margin: 0.35rem 0 0; }

@media (max-width: 32rem) {
  .pattern-card { grid-template-columns: minmax(0, 1fr); }
}
