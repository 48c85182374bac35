circle {
  fill: var(--tint);
  stroke: var(--sky);
}

text {
  fill: var(--sky);
  font-size: 9px;
  font-weight: 700;
  text-anchor: middle;
}

.stray circle {
  fill: var(--sky);
  stroke: var(--stray);
  stroke-width: 1.5;
}

.stray text { fill: var(--tint) }

.band { fill: #ffffff07 }

.capsule rect {
  fill: var(--input);
  stroke: var(--input);
  stroke-width: 1.5;
}

/* A swell, a glow or a focus ring outside an echo would cover its neighbors. */
.ringing { --swell: 0.6; filter: brightness(1.25) }
.ringing circle, .echo:focus-visible circle { stroke: var(--foreground); stroke-width: 1.5 }
