.cloth {
  position: relative;
  container-type: inline-size;
  overflow: hidden;
  outline: none;
  border-radius: 6px;
  box-shadow: var(--cloth-shadow);
}

.cloth :global(.towel) { width: 100cqw; }

/* The zoom buttons sit on the pile, so that they hide no crossing. */
.cloth :global(.pile:last-child) { min-height: 3rem; }

/* The usual focus ring is as dark as the warp. So the frame's goes round it, and a button's is chalk. */
.cloth:has(:global(.zoomable-frame:focus-visible)) { outline: 3px solid var(--primary-text); outline-offset: 2px; }
.cloth :global(button:focus-visible) { outline-color: var(--chalk); }
