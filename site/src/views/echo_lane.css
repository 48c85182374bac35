circle {
  fill: var(--tint);
  stroke: var(--sky);
}

text {
  fill: var(--sky);
  font-size: 9.5px;
  font-weight: 700;
  text-anchor: middle;
}

.stray circle {
  fill: var(--sky);
  stroke: var(--stray);
  stroke-width: 1.5;
}

.stray text { fill: var(--tint) }
