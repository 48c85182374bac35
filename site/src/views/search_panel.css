.segmented { width: 100% }

.segmented button {
  flex: auto;
  padding-inline: 0.25rem;
  font-size: 0.8125rem;
}

.covered { --color: #74e8b0 }
.missing { --color: var(--missing) }
.strays { --color: var(--stray) }

.bars {
  display: flex;
  justify-content: center;
  padding: 0.25rem;
  border-radius: 8px;
  background: var(--sky);
}

.bars > small {
  align-self: end;
  padding: 0 0.25rem 0.0625rem;
}

.bar {
  display: block;
  flex: 0 1 3rem;
  min-width: 0;
  padding: 0.375rem 0 0.125rem;
  border: 0;
  border-radius: 6px;
  background: none;
  box-shadow: none;
  color: var(--muted-foreground);
  font-size: 0.6875rem;
}

.bar:hover { background: var(--muted) }

.bar[aria-pressed="true"] {
  background: var(--accent);
  color: var(--primary);
  font-weight: 700;
}

.column {
  display: flex;
  flex-direction: column;
  justify-content: end;
  height: 5.5rem;
  margin: 0 16% 0.25rem;
  opacity: 0.55;
}

[aria-pressed="true"] .column { opacity: 1 }

.column span {
  border-radius: 2px;
  background: var(--color);
}

.legend {
  display: flex;
  justify-content: center;
  gap: 1rem;
}

.legend span::before {
  content: "";
  display: inline-block;
  width: 0.625rem;
  height: 0.625rem;
  margin-right: 0.3rem;
  border-radius: 2px;
  background: var(--color);
}

/* The stripes tell missing notes from strays without relying on color. */
.column .missing, .legend .missing::before {
  background: repeating-linear-gradient(135deg, var(--color) 0 3px, #8a3a4e 3px 5px);
}
