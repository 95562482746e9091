/* Everything in a lane takes the lane's color. */
.lane { position: relative; height: var(--lane-height); border-top: 1px solid #ffffff10; }
.lane > * { position: absolute; top: 50%; translate: 0 -50%; }
.shutter { color: var(--amber); }
.cover { color: var(--cover); }
.flash { height: calc(var(--rows) * var(--lane-height)); color: #fff3d6; }
.flash > * { top: calc((var(--row) + 0.5) * var(--lane-height)); }

.handle {
  display: grid;
  place-items: center;
  min-width: 0;
  min-height: 0;
  padding: 0;
  background: currentColor;
  color: inherit;
  cursor: grab;
  touch-action: none;
  translate: -50% -50%;
}

.handle:hover { filter: brightness(1.25); }
.handle[aria-current="true"]:not(.bar) { box-shadow: 0 0 0 2px var(--panel), 0 0 0 4px white; }

.bar {
  container-type: inline-size;
  height: 1.5rem;
  overflow: hidden;
  border-radius: 0;
  background: color-mix(in srgb, currentColor 22%, transparent);
  font-size: 0.85rem;
  white-space: nowrap;
  translate: 0 -50%;
}

@container (width < 7.2rem) { .bar-title { display: none; } }
@container (width < 2.6rem) { .bar span { display: none; } }

.edge { width: 9px; height: 1.5rem; border-radius: 3px; cursor: ew-resize; }
.bolt { width: 1.6rem; height: 1.6rem; border-radius: 50%; background: #fff3d6; color: #3a2a0c; }
.bolt.lost { background: #5a2019; color: #ffb3a6; }
.bolt.at-close { cursor: pointer; }
.diamond { width: 13px; height: 13px; border-radius: 2px; rotate: 45deg; }
.dot { width: 11px; height: 11px; border: 2px solid; border-radius: 50%; }
.dot-behind { background: var(--panel); }
.dot-off { border-color: #8b8178; background: var(--panel); }

.journey {
  height: 13px;
  background: currentColor;
  clip-path: polygon(0 50%, 100% 0, 100% 100%);
  opacity: 0.5;
}

.held {
  overflow: hidden;
  color: var(--muted-foreground);
  font-size: 0.85rem;
  text-indent: 1.1rem;
  text-overflow: ellipsis;
  white-space: nowrap;
}

.glow-front { border-top: 4px solid; }
.glow-behind { border-top: 2px dotted; }
