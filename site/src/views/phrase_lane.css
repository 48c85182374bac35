.grid {
  isolation: isolate;
  touch-action: none;
  user-select: none;
}

.cells {
  position: relative;
  display: grid;
  grid-auto-columns: minmax(0, 1fr);
  grid-auto-flow: column;
  height: clamp(18px, 2.25vh, 28px);
  box-shadow: inset 0 1px #ffffff09;
}

.cells.root { background: #ffffff06 }

.cells > span {
  position: absolute;
  right: calc(100% + 7px);
  align-self: center;
  color: var(--muted-foreground);
  font-size: 10px;
}

button {
  --swell: 1.3;
  position: relative;
  min-height: 0;
  padding: 0;
  border: 0;
  background: none;
  box-shadow: none;
  color: inherit;
  font: inherit;
  border-radius: 5px;
  cursor: pointer;
}

button:focus-visible {
  outline: 2px solid var(--foreground);
  outline-offset: -1px;
}

.ruler {
  height: 22px;
  border-radius: 6px 6px 0 0;
  background: var(--muted);
  color: var(--muted-foreground);
  font-size: 11px;
  text-align: center;
}

.ruler [aria-pressed="true"] {
  background: var(--accent);
  color: var(--foreground);
  text-decoration: line-through;
}

.cell::before {
  content: "";
  position: absolute;
  inset: 2px;
  border-radius: 5px;
}

@media (hover: hover) {
  button:hover { background-color: #ffffff1f }
}

@media (pointer: coarse) {
  .cells { height: 26px }
}

.cell[aria-pressed="true"]::before {
  background: var(--tint);
  box-shadow: 0 0 10px color-mix(in srgb, var(--tint) 35%, transparent);
}

.cell.missing::before {
  border: 1.5px dashed var(--missing);
  background: color-mix(in srgb, var(--missing) 22%, transparent);
  box-shadow: none;
}

/* A stray leaves a ring, which shows where a note could be drawn at no cost. */
.cell.stray::before {
  width: 8px;
  height: 8px;
  margin: auto;
  border: 1.5px solid var(--stray);
  border-radius: 50%;
}

/* A sign may come or go under a finger, which would then lose its stroke. */
.cell :global(svg) {
  position: absolute;
  pointer-events: none;
}

.cell :global(.ban-sign) {
  inset: 2px;
  width: calc(100% - 4px);
  height: calc(100% - 4px);
  margin: 0;
}

.cell :global(:is(.pin-sign, .rest-sign)) {
  inset: 0;
  width: 15px;
  height: 15px;
  margin: auto;
}

/* A pin moves to the corner where it would hide a ban or a stray. */
.cell:is(.stray, .banned) :global(:is(.pin-sign, .rest-sign)) {
  z-index: 1;
  inset: -2px max(-3px, 50% - 13px) auto auto;
  width: 13px;
  height: 13px;
}
