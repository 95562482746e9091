.ghost-switch { grid-area: 1 / 2; height: 1.25rem; margin-left: 0.6rem; line-height: 1.25rem; }

.verdict-faint, .verdict-strong { color: var(--ghost); }
.verdict-strong { font-weight: 700; }

ellipse { fill: none; stroke: var(--ghost); stroke-dasharray: 6 5; stroke-width: 2; }
rect { fill: #000c; }
text { fill: var(--ghost); font-size: 18px; text-anchor: middle; }
