.shoot-sheet { border: 0; border-radius: 0; background: white; box-shadow: none; color: #111; }

@media screen {
  .shoot-sheet {
    width: 100vw;
    max-width: none;
    height: 100dvh;
    max-height: none;
    margin: 0;
    padding: 0.8rem max(0.9rem, 50vw - 24rem) 3rem;
  }

  :global(:root):has(.shoot-sheet) { overflow: hidden; }
}

@media print {
  :global(.planner):has(> .shoot-sheet) > :global(:not(dialog)) { display: none; }
}

.sheet-buttons { display: flex; justify-content: space-between; }
article { overflow-wrap: anywhere; }

.overview { display: grid; grid-template-columns: 2fr 3fr; align-items: start; gap: 1rem; }
h2 { font-size: 1.8rem; }
dl { display: grid; gap: 0.5rem; margin: 1rem 0 0; }
dd { margin: 0; font-weight: 600; }
dt, .note { color: #444; font-size: 0.9rem; }

section { margin-top: 1.4rem; }
#sheet-marks { break-inside: avoid; }
h3 { margin-bottom: 0.4rem; border-bottom: 1.5px solid; font-size: 1.2rem; }
h4 { margin: 0.8rem 0 0.2rem; font-size: inherit; font-weight: 400; }
h3, h4, .note { break-after: avoid; }
ul { margin: 0; }

/* The drawings go two to a row, whether they're one lamp's or two lamps'. */
.lamps, .stretches { display: grid; gap: 0.4rem 1.2rem; }
.lamps, .stretches:has(figure + figure) { grid-template-columns: 1fr 1fr; }
.lamps > :has(figure + figure) { grid-column: 1 / -1; }
figure { margin: 0; break-inside: avoid; }
figcaption { margin: 0; color: inherit; font-size: inherit; }

.sheet-table { --background: white; --row-background: white; }
.sheet-table :global(td), .sheet-table :global(th) { height: auto; padding-block: 0.2rem; }

/* Columns share the paper's width, where they would otherwise run off its edge. */
.sheet-table :global(table) { width: 100%; table-layout: fixed; }
.sheet-table :global(td) { min-width: 0; }
#sheet-calls :global(th:first-child) { width: 5rem; }

@media screen and (max-width: 620px) {
  .overview, .lamps, .stretches:has(figure + figure) { grid-template-columns: 1fr; }
}
