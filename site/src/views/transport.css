.transport {
  position: sticky;
  top: 0;
  z-index: 1;
  display: flex;
  flex-wrap: wrap;
  align-items: center;
  gap: 0.5rem 0.75rem;
  margin-block: -0.375rem;
  padding-block: 0.375rem;
  background: var(--card);
}

.primary {
  width: 6rem;
  box-shadow: 0 0 18px #f5d27a38;
}

.primary :global(svg) { fill: currentColor }

label {
  display: flex;
  flex: 1 1 10rem;
  align-items: center;
  gap: 0.5rem;
  max-width: 14rem;
  margin-left: auto;
  color: var(--muted-foreground);
  font-size: 0.8125rem;
}

input { flex: 1; width: 0 }
label span { width: 3ch; color: var(--foreground) }

/* The browser moves a slider by itself, so during a drag no other finger may land on it. Nor may
   one scroll the page from there, which would interrupt the drag. */
.busy { touch-action: none }
.busy input { pointer-events: none }

@media (max-width: 44rem) {
  .segmented { order: 1; width: 100% }
  .segmented button { flex: auto; padding-inline: 0.25rem }
}
