.faces { display: flex; align-items: start; justify-content: space-between; gap: 0.6rem; padding-top: 0.45rem; }
.faces label { flex: none; }

/* Its height is fixed, so that the timeline doesn't jump as faces come and go. */
ul { flex: 1; height: 3.3rem; margin: 0; padding: 0; overflow-y: auto; font-size: 0.82rem; line-height: 1.1rem; list-style: none; }
li { margin: 0; }

.verdict-faint, .verdict-strong { color: var(--ghost); }
.verdict-strong { font-weight: 700; }

ellipse { fill: none; stroke: var(--ghost); stroke-dasharray: 6 5; stroke-width: 2; }
rect { fill: #000c; }
text { fill: var(--ghost); font-size: 18px; text-anchor: middle; }
