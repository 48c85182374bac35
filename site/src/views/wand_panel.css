ul {
  display: grid;
  gap: 3px;
  margin: 0;
  padding: 0;
  outline: none;
  font-size: 0.8125rem;
}

li {
  display: grid;
  grid-template-columns: 3.9rem 1fr 1fr 1.625rem;
  align-items: center;
  gap: 0.25rem;
  white-space: nowrap;
}

li button {
  width: 1.625rem;
  min-height: 1.625rem;
  padding: 0;
  border: 0;
  background: none;
  box-shadow: none;
}

li button:enabled:hover { background: var(--accent) }
li button:disabled { opacity: 0.3 }

@media (pointer: coarse) {
  li button { min-height: 2.25rem }
}

.stepper {
  display: flex;
  align-items: center;
  justify-content: space-between;
  border-radius: var(--radius);
  background: var(--muted);
}

footer {
  display: flex;
  gap: 0.375rem;
}

footer button { flex: auto }
