circle, path { fill: var(--tint) }
path { filter: drop-shadow(0 0 4px var(--tint)) }
