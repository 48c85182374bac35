.miss-missing { color: var(--missing); stroke-dasharray: 3 2 }
.miss-stray { color: var(--stray) }

rect {
  fill: color-mix(in srgb, currentColor 14%, var(--sky));
  stroke: currentColor;
}

text {
  fill: currentColor;
  font-size: 9.5px;
  font-weight: 700;
  text-anchor: middle;
}

.miss-banned { color: white }
.miss-banned rect { fill: var(--ban); stroke: none }
