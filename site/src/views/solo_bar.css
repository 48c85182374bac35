.solo-bar {
  position: sticky;
  bottom: 0.75rem;
  z-index: 2;
  width: fit-content;
  max-width: min(34rem, 100%);
  margin-inline: auto;
  outline: none;
}

section {
  display: flex;
  align-items: center;
  gap: 0.625rem;
  margin-top: 0.75rem;
  padding: 0.375rem 0.375rem 0.375rem 0.75rem;
  border: 1px solid var(--primary);
  border-radius: 12px;
  background: var(--popover);
  box-shadow: 0 4px 24px black;
  color: var(--primary);
}

section > :not(p) { flex: none }
p { margin: 0; font-size: 0.875rem; line-height: 1.3 }
small { display: block; color: var(--muted-foreground); font-size: 0.75rem }
button { background: var(--accent) }

/* The page scrolls the focus clear of this bar, unless the focus is on the bar itself. */
.solo-bar, button { scroll-margin-block: 6rem -6rem }
