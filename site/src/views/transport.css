.transport {
  display: flex;
  flex-wrap: wrap;
  align-items: center;
  gap: 0.5rem;
  font-variant-numeric: tabular-nums;
}

.play { width: 6rem; }
.clock { min-width: 4.8rem; margin-right: 0.5rem; font-size: 1.25rem; text-align: right; }
