/* A lane's heading stays in view while a long loop is scrolled sideways. */
header {
  position: sticky;
  left: 0;
  display: flex;
  align-items: baseline;
  gap: 0.625rem;
  width: 100cqw;
  margin-bottom: 0.125rem;
  font-size: 0.8125rem;
  white-space: nowrap;
}

.figure {
  color: var(--primary);
  font-weight: 600;
}

.hint {
  margin-left: auto;
  color: var(--muted-foreground);
  font-size: 0.75rem;
}

@container (max-width: 42rem) {
  header { flex-wrap: wrap; row-gap: 0 }
  .hint { width: 100%; white-space: normal }
}

.track {
  position: relative;
  margin-left: var(--gutter);
}

.backdrop {
  position: absolute;
  inset: 0;
  display: grid;
  grid-auto-columns: 1fr;
  grid-auto-flow: column;
  overflow: hidden;
  border-radius: 6px;
  background: var(--sky);
}

.backdrop > div + div { border-left: 1px solid #ffffff09 }
.backdrop > div + .bar { border-left-color: #ffffff22 }
.playhead { background-color: #f5d27a21 }
.silent { background-image: repeating-linear-gradient(135deg, #ffffff17 0 1px, transparent 1px 6px) }

.marks { position: relative }

.marks :global(svg) {
  display: block;
  overflow: visible;
}

.marks :global(text) {
  dominant-baseline: central;
  user-select: none;
}

.marks [role="button"] { cursor: pointer }

.stop { border-radius: 6px }
.marks :focus { outline: none }
.marks :is(.stop, svg):focus-visible { outline: 2px solid var(--foreground); outline-offset: 1px }
.marks svg.echo:focus-visible { outline: none }
.marks .stop:focus-visible { outline-offset: -2px }

/* This covers the lane's hint while the keyboard is on the lane. */
.keys {
  position: absolute;
  right: 0;
  bottom: 100%;
  display: none;
  width: min(32rem, 100%);
  margin-bottom: 0.125rem;
  background: var(--card);
  text-align: end;
}

.stop:focus-visible > .keys { display: block }

.row-label {
  fill: var(--tint, var(--muted-foreground));
  font-size: 10px;
  text-anchor: end;
}

.marks svg.thread {
  overflow: hidden;
  stroke: var(--tint);
  stroke-opacity: var(--thread-opacity, 0.35);
  stroke-width: 1.25;
  pointer-events: none;
}

.nothing {
  margin: 0;
  padding: 0.625rem;
  color: var(--muted-foreground);
  font-size: 0.8125rem;
  text-align: center;
}
