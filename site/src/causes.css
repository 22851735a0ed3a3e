.causes { display: grid; gap: 0.375rem; }

button {
  display: flex;
  align-items: center;
  justify-content: start;
  gap: 0.7rem;
  padding: 0.3rem;
  border: 1px solid var(--rule);
  border-radius: 10px;
  text-align: start;
}

button:hover { border-color: var(--primary-text); }

button[aria-pressed="true"] {
  border-color: var(--primary-text);
  background: color-mix(in srgb, var(--primary-text) 12%, transparent);
  box-shadow: inset 0 0 0 1px var(--primary-text);
}

svg { flex: none; width: 3.375rem; height: 2.625rem; border-radius: 6px; }
svg :global(.under) { display: none; }
svg :global(.chalk .over) { stroke-width: 1; }
span { display: grid; line-height: 1.3; }
small { color: var(--muted-foreground); font-weight: 400; }
.examples { color: inherit; line-height: 1.3; }

/* The look exempts a pressed button from forced colors, so all of its colors have to be set here. */
@media (forced-colors: active) {
  button[aria-pressed="true"] { border-color: Highlight; background: Highlight; color: HighlightText; box-shadow: none; }
  button[aria-pressed="true"] small { color: inherit; }
}
