.timeline {
  --lane-height: 2.3rem;
  --ruler-height: 1.9rem;
  display: grid;
  grid-template-columns: 9rem 1fr;
  padding-right: 0.9rem;
  border: 1px solid var(--border);
  border-radius: 8px;
  background: var(--panel);
}

.names { min-width: 0; padding: var(--ruler-height) 0.9rem 0 0.7rem; }

.name {
  display: flex;
  align-items: center;
  justify-content: space-between;
  height: var(--lane-height);
}

.rows { height: calc(var(--rows) * var(--lane-height)); }

.name .plain {
  display: block;
  min-width: 0;
  overflow: hidden;
  text-align: left;
  text-overflow: ellipsis;
  white-space: nowrap;
}

.name .plain:hover { color: var(--amber); }
.name .icon { flex: none; }
.lanes { position: relative; cursor: col-resize; user-select: none; }

.ruler {
  position: relative;
  height: var(--ruler-height);
  color: var(--muted-foreground);
  font-size: 0.75rem;
  touch-action: none;
}

.ruler span {
  position: absolute;
  bottom: 0;
  padding: 0 0 0.15rem 0.25rem;
  border-left: 1px solid var(--border);
}

.ruler .fifth { color: var(--foreground); }
.crowded span:not(.fifth) { color: transparent; }

/* A time in which no light gets in. */
.darkness { position: absolute; top: var(--ruler-height); bottom: 0; background: #0d0b09; }

.playhead {
  position: absolute;
  inset-block: 0;
  width: 2px;
  margin-left: -1px;
  background: #ff6a4d;
  pointer-events: none;
}

.playhead::before {
  content: "";
  position: absolute;
  left: -6px;
  width: 14px;
  height: 11px;
  background: inherit;
  clip-path: polygon(0 0, 100% 0, 50% 100%);
}

input:focus-visible ~ .playhead { background: white; box-shadow: 0 0 0 2px var(--ring); }

/* On a phone, the lanes scroll sideways, so that a finger can tell their keys apart. */
@media (max-width: 620px) {
  .timeline {
    --lane-height: 2.7rem;
    --ruler-height: 2.4rem;
    grid-template-columns: 8rem 40rem;
    overflow-x: auto;
  }

  .names {
    position: sticky;
    left: 0;
    z-index: 1;
    margin-right: 0.7rem;
    padding-right: 0;
    background: var(--panel);
  }
}
