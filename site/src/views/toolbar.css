.toolbar {
  display: flex;
  flex-wrap: wrap;
  align-items: center;
  gap: 0.375rem;
}

select { width: auto }

.tools { display: flex }

.own-heading {
  display: block;
  padding: 0.25rem 0.5rem;
  color: var(--muted-foreground);
}

.own-piece {
  display: grid;
  grid-template-columns: 1fr auto;
}

@media (max-width: 34rem) {
  select { flex: 1 1 6rem; min-width: 0 }
  .tools { justify-content: space-around; width: 100% }
}
