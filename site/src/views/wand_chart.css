svg {
  display: block;
  width: 100%;
  border-radius: 8px;
  background: radial-gradient(circle at 16% 46%, #f5d27a21, transparent 28%), var(--sky);
  touch-action: none;
  user-select: none;
  stroke-linecap: round;
  stroke-linejoin: round;
}

text {
  dominant-baseline: central;
  font-size: 10px;
  text-anchor: middle;
}

path { fill: none }

.axes line { stroke: #ffffff26; stroke-width: 1.5 }
.axes .bar { stroke: #ffffff59 }
.axes text { fill: var(--muted-foreground) }

.shaft { stroke: #c69c6d; stroke-width: 3.5 }
.handle { stroke: #84583a; stroke-width: 6.5 }
.bandage { stroke: #f1e8d5; stroke-width: 2.25 }
.tip { fill: var(--primary); filter: drop-shadow(0 0 4px var(--primary)) }

.wait { stroke: var(--primary); stroke-dasharray: 1 4 }
.leg { stroke: #d9d1ff80; stroke-width: 1.25 }

.delay { color: #d9d1ff; cursor: grab }
.delay.release { color: var(--primary) }
svg:has(.release.aimed) .delay { cursor: ew-resize }
.delay circle { fill: currentColor; stroke: currentColor; stroke-opacity: 0.16; stroke-width: 6 }
svg:has(.delay:hover) .aimed circle { stroke-opacity: 0.4 }
.delay text { fill: var(--sky); font-weight: 700 }

@media (prefers-reduced-motion: no-preference) {
  .flicking { animation: flick 150ms ease-out; transform-origin: -41px 44px }
}

@keyframes flick {
  from { rotate: -28deg }
  65% { rotate: 9deg }
}
