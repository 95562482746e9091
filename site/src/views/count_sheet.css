.count :global(td), .count :global(th) { height: auto; padding-block: 0.25rem; white-space: normal; }

@media screen {
  .count { max-height: 40rem; }
  .now { color: var(--amber); font-weight: 700; }
  .on-paper { display: none; }
}
