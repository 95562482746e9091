/* The height is fixed, so the timeline doesn't jump as the lines change. */
.remarks {
  display: grid;
  grid-template: auto minmax(0, 1fr) / minmax(0, 1fr) auto;
  align-items: start;
  height: 5rem;
  margin-top: 0.45rem;
}

/* An arrow key scrolls by 40 pixels, which is two whole lines. */
.summary, ul { font-size: 0.85rem; line-height: 1.25rem; }
.summary { font-weight: 700; }
.summary span { white-space: nowrap; }

ul {
  grid-area: 1 / 1 / 3 / 2;
  max-height: 100%;
  margin: 0;
  padding: 0;
  overflow-y: auto;
  overflow-wrap: anywhere;
  list-style: none;
  scrollbar-color: var(--muted-foreground) transparent;
}

.summary + ul { grid-area: 2 / 1 / 3 / 3; }
ul :global(li) { margin: 0; }
