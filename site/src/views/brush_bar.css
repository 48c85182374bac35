/* Like a lane's heading, this stays in view while a long loop is scrolled sideways. */
.brushes {
  position: sticky;
  left: 0;
  display: flex;
  flex-wrap: wrap;
  align-items: center;
  justify-content: space-between;
  gap: 0.25rem 1rem;
  width: 100cqw;
  margin-block: 0.125rem 0.375rem;
}

button {
  min-height: 1.625rem;
  padding-block: 0;
  font-size: 0.8125rem;
}

button[aria-pressed="true"] { color: var(--primary) }

.key, .key span {
  display: flex;
  align-items: center;
  gap: 0.25rem;
}

.key { gap: 0.875rem }

.key :global(svg) {
  width: 14px;
  height: 14px;
}

i {
  width: 8px;
  height: 8px;
  border: 1.5px solid var(--stray);
  border-radius: 50%;
}

@container (max-width: 34rem) {
  .brushes { justify-content: center }
  .segmented { width: 100% }
  button { flex: auto; padding-inline: 0.25rem }
}

@media (pointer: coarse) {
  button { min-height: 2rem }
}
