.page {
  max-width: 96rem;
  margin-inline: auto;
  padding: 0.75rem 1.25rem 1.25rem;
  background: none;
}

header {
  display: flex;
  flex-wrap: wrap;
  align-items: center;
  justify-content: space-between;
  gap: 0.5rem 1rem;
  margin-bottom: 0.75rem;
}

h1 {
  margin: 0;
  font-size: clamp(1.5rem, 6.5vw, 1.875rem);
  line-height: 1.15;
}

h1 em {
  color: var(--primary);
  text-shadow: 1.95em -0.1em 1px #f5d27a4d, 3.9em -0.2em 2px #f5d27a24, 5.85em -0.05em 3px #f5d27a14;
}

hgroup p {
  margin: 0;
  font-size: 0.875rem;
}

main {
  display: grid;
  grid-template-columns: minmax(0, 1fr) 21rem;
  align-items: start;
  gap: 0.75rem;
}

aside {
  display: grid;
  grid-template-columns: repeat(auto-fit, minmax(min(20rem, 100%), 1fr));
  gap: 0.75rem;
}

@media (max-width: 56rem) {
  .page { padding-inline: 0.5rem }
  header { padding-inline: 0.25rem }
  main { grid-template-columns: minmax(0, 1fr) }

  /* The lanes are above the controls here, and change height with the plan. While the controls are
     in use, the browser should hold those still and let the lanes move. */
  main:has(aside:is(:hover, :active)) > .panel { overflow-anchor: none }
}
