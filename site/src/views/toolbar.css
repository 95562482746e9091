.toolbar {
  display: flex;
  flex-wrap: wrap;
  align-items: center;
  justify-content: space-between;
  gap: 0.4rem 1rem;
}

.toolbar .row { --gap: 0.2rem; }
.for-the-shoot { display: flex; gap: 0.4rem; }

.plan-title { max-width: 20rem; overflow-wrap: anywhere; white-space: normal; }

h1 {
  display: flex;
  align-items: center;
  gap: 0.6rem;
  font-size: 1.55rem;
  font-weight: 500;
  letter-spacing: 0;
}

h1 :global(svg) { color: var(--amber); }

@media (max-width: 620px) {
  h1 { font-size: 1.35rem; }
  .toolbar .row { flex: 1; justify-content: space-between; }
  .for-the-shoot { flex: 1 0 100%; }
  .for-the-shoot > button { flex: 1; }
}
