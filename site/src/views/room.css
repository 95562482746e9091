.lens {
  display: flex;
  align-items: center;
  gap: 0.45rem;
  color: var(--muted-foreground);
}

.lens::before {
  content: "";
  width: 0.65rem;
  height: 0.65rem;
  border: 2px solid;
  border-radius: 50%;
}

.lens-covered { color: var(--cover); }
.lens-open { color: var(--amber); }
.lens-open::before { background: currentColor; box-shadow: 0 0 10px currentColor; }

.caution { color: #ff9c8a; }
