.count :global(td), .count :global(th) { height: auto; padding-block: 0.2rem; white-space: normal; }

@media screen {
  .count { --background: var(--panel); --row-background: var(--panel); max-height: 36rem; }
  .now { color: var(--amber); font-weight: 700; }
  .on-paper { display: none; }
}
