.faces {
  display: flex;
  align-items: start;
  justify-content: space-between;
  gap: 0.6rem;
  padding-top: 0.45rem;
}

.faces label { flex: none; }

.verdict-faint, .verdict-strong { color: var(--ghost); }
.verdict-strong { font-weight: 700; }

ellipse { fill: none; stroke: var(--ghost); stroke-dasharray: 6 5; stroke-width: 2; }
rect { fill: #000c; }
text { fill: var(--ghost); font-size: 18px; text-anchor: middle; }
