.slider { grid-template-columns: 1fr auto; gap: 0.1rem; }
.slider input { grid-column: 1 / -1; width: 100%; }
.fixed { display: flex; justify-content: space-between; font-weight: 500; }
.reading { color: var(--muted-foreground); font-variant-numeric: tabular-nums; font-weight: 400; }
.legend { margin-bottom: 0.35rem; font-weight: 500; }
.choices { display: flex; flex-wrap: wrap; gap: 0.3rem; }
.choices :global(button) { flex: auto; }

.choices :global([aria-pressed="true"]) {
  border-color: var(--amber);
  background: color-mix(in srgb, var(--amber) 16%, transparent);
  color: var(--amber);
}
