@import "stet/look";

@palette { color: #f0ae3c; gray: warm }

:root {
  --font-size: 14px;
  --font-heading: "Iowan Old Style", "Palatino Linotype", Palatino, Georgia, serif;
  --spacing: 3.5px;
  --amber: #f0ae3c;
  --cover: #8fa6d9;
  --ghost: #6ff3ff;
  --panel: #1d1916;
}

h1, h2, h3, p { margin: 0; }
h2 { font-family: var(--font-heading); }

.planner {
  display: grid;
  grid-template-columns: minmax(0, 1fr) 21rem;
  gap: 0.6rem 1.1rem;
  /* The pictures grow only as far as leaves room for the timeline under them. */
  max-width: max(80rem, (100dvh - 30.9rem) * 8 / 3 + 25.5rem);
  margin: auto;
  padding: 0.6rem 1.1rem 1.5rem;
}

.planner > :first-child { grid-column: 1 / -1; }
.desk { display: flex; flex-direction: column; gap: 0.6rem; min-width: 0; }

/* The two pictures. */
.viewers { display: grid; grid-template-columns: 1fr 1fr; gap: 0.5rem 1rem; }
.viewer { min-width: 0; }

.viewer > header {
  display: flex;
  align-items: center;
  justify-content: space-between;
  height: 2.5rem;
}

.viewer h2 { font-size: 1.3rem; font-weight: 500; }

.picture {
  position: relative;
  overflow: hidden;
  border-radius: 6px;
  box-shadow: 0 0 0 1px var(--border);
}

.picture > canvas { display: block; width: 100%; background: black; }
.overlay { position: absolute; inset: 0; width: 100%; height: 100%; }

.picture-note {
  position: absolute;
  top: 0.6rem;
  left: 0.6rem;
  padding: 0.15rem 0.7rem;
  border-radius: 1rem;
  background: #000c;
  pointer-events: none;
}

/* The side panel. */
.panel {
  padding: 0.5rem 0.9rem 0.9rem;
  border: 1px solid var(--border);
  border-radius: 8px;
  background: var(--panel);
}

.inspector { display: flex; flex-direction: column; gap: 0.75rem; padding-top: 0.6rem; }

.inspector header {
  display: flex;
  align-items: center;
  justify-content: space-between;
  min-height: 2rem;
}

.inspector h2 { overflow-wrap: anywhere; font-size: 1.3rem; font-weight: 500; }
.inspector hr { margin: 0; }
.inspector footer { display: flex; flex-wrap: wrap; gap: 0.4rem; }

@media (max-width: 1000px) {
  .planner { grid-template-columns: minmax(0, 1fr); }
}

@media (max-width: 620px) {
  .planner { padding-inline: 0.7rem; }
  .desk, .viewers { display: contents; }
}

/* On a phone, the photograph stays in view while the controls under it are used. */
@media (max-width: 620px) and (min-height: 640px) {
  .viewer:last-child { position: sticky; top: -2.5rem; z-index: 2; background: var(--background); }
}

@media print {
  .on-screen { display: none !important; }
  .planner { display: block; }
  .panel { padding: 1rem 0; border: 0; background: none; }
}
