circle, path { fill: var(--tint) }
path { filter: drop-shadow(0 0 4px var(--tint)) }
rect { fill: transparent }

/* Like the lane's heading, this stays in view while a long loop is scrolled sideways. */
ul {
  position: sticky;
  left: 0;
  width: 100cqw;
  margin: 0;
  padding: 0;
  outline: none;
  color: var(--muted-foreground);
  font-size: 0.75rem;
}

li {
  display: flex;
  align-items: center;
  gap: 0.5rem;
  margin-top: 0.25rem;
  padding-left: calc(var(--gutter) - 1.375rem);
}

li button { flex: none; font-size: inherit }

@media (pointer: coarse) {
  li button { min-height: 2rem }
}
