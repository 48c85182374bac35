circle, path { fill: var(--tint) }
path { filter: drop-shadow(0 0 4px var(--tint)) }
rect { fill: transparent }

/* The names and the fuses are side by side, a row for each flick. A finger gets taller rows. */
.names, .fuses {
  display: grid;
  grid-auto-rows: 19px;
  align-items: center;
  padding-block: 2px;
}

@media (pointer: coarse) {
  .names, .fuses { grid-auto-rows: 26px }
}

.fuse { width: 100%; height: 19px }

.names {
  position: absolute;
  right: calc(100% + 2px);
  width: calc(var(--gutter) - 2px);
}

.names button {
  height: calc(100% - 2px);
  min-height: 0;
  padding: 0;
  border: 1px solid color-mix(in srgb, var(--tint) 45%, transparent);
  border-radius: 5px;
  background: var(--muted);
  box-shadow: none;
  color: var(--tint);
  font-size: 10px;
  font-weight: 400;
}

@media (hover: hover) {
  .names button:hover { border-color: var(--tint) }
}

.names button[aria-pressed="true"] {
  background: var(--tint);
  color: var(--sky);
  font-weight: 600;
}

.names button:focus-visible {
  outline: 2px solid var(--foreground);
  outline-offset: -1px;
}

/* Like the lane's heading, this stays in view while a long loop is scrolled sideways. */
ul {
  position: sticky;
  left: 0;
  width: 100cqw;
  margin: 0;
  padding: 0;
  outline: none;
  color: var(--muted-foreground);
  font-size: 0.75rem;
}

li {
  display: flex;
  align-items: center;
  gap: 0.5rem;
  margin-top: 0.25rem;
  padding-left: calc(var(--gutter) - 1.375rem);
}

li button { flex: none; font-size: inherit }

@media (pointer: coarse) {
  li button { min-height: 2rem }
}
