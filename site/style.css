@import "stet/look";

@palette { color: #8b7cf6 }

/* The page is a night sky, whatever the device prefers. Each view's own styles are beside it. */
:root { color-scheme: dark }

/* A scroll bar that came or went during a stroke would move the grid's columns under the pointer. */
:root { scrollbar-gutter: stable }

:root:has(.dark) {
  --background: #0c0b1f;
  --card: #15142f;
  --popover: #201e42;
  --muted: #201e42;
  --secondary: #27254d;
  --accent: #35326a;
  --border: #2d2b55;
  --input: #8581b8;
  --foreground: #f1edff;
  --muted-foreground: #aba7d1;
  --primary: #f5d27a;
  --primary-hover: #ffe29b;
  --primary-foreground: #1d1603;
  --primary-text: #f5d27a;
  --ring: #f5d27a;
  --sky: #0f0e26;
  --missing: #ff7d92;
  --stray: #ffab5c;
  --ban: #a3243b;
  --radius: 8px;
  --font-heading: "Iowan Old Style", "Palatino Linotype", Palatino, Georgia, "Liberation Serif", serif;
}

body {
  background:
    radial-gradient(1px 1px at 37px 19px, #ffffffb0 50%, transparent) 0 0 / 157px 113px,
    radial-gradient(1px 1px at 101px 72px, #ffffff70 50%, transparent) 0 0 / 119px 167px,
    radial-gradient(1.5px 1.5px at 61px 8px, #f5d27ab0 50%, transparent) 0 0 / 283px 241px,
    radial-gradient(60rem 26rem at 12% -6rem, #35277566, transparent) no-repeat,
    radial-gradient(50rem 24rem at 95% -8rem, #14527055, transparent) no-repeat,
    var(--background);
}

h2 {
  margin: 0;
  font-size: 1.125rem;
  line-height: 1.3;
}

/* A flick shares its tint with every note that it sounds. */
.tint-0 { --tint: #6fd8ff }
.tint-1 { --tint: #c3a2ff }
.tint-2 { --tint: #74e8b0 }
.tint-3 { --tint: #f7e07e }
.tint-4 { --tint: #f9a8ee }
.tint-5 { --tint: #8fa9ff }
.tint-6 { --tint: #bfe86e }
.tint-7 { --tint: #d5f3f2 }

/* These signs look the same on the grid, in its key and in the lanes. */
.pin-sign, .rest-sign { filter: drop-shadow(0 0 1px black) drop-shadow(0 0 1px black) }
.pin-sign { color: var(--primary); fill: currentColor }
.rest-sign { color: #cfcbee; fill: var(--sky) }

.ban-sign {
  border-radius: 3px;
  background: var(--ban);
  color: white;
  stroke-width: 3;
}

.dimmed { opacity: 0.22 }

/* A mark's tooltip lies over the marks below it, so it lets the pointer through to them. */
.tip:has(~ main :is(#flicks, #echoes, #misses):hover) { pointer-events: none }

/* Notices and the focus keep clear of the solo's bar. */
.soloing .toasts { --toasts-inset: auto 1rem 6rem auto }
:root:has(.soloing) { scroll-padding-bottom: 6rem }

.panel {
  display: grid;
  grid-template-columns: minmax(0, 1fr);
  align-content: start;
  gap: 0.5rem;
  padding: 0.75rem 1rem;
  border: 1px solid var(--border);
  border-radius: 14px;
  background: var(--card);
}

.panel > header {
  display: flex;
  flex-wrap: wrap;
  align-items: baseline;
  justify-content: space-between;
  column-gap: 0.5rem;
}

.panel small {
  color: var(--muted-foreground);
  font-size: 0.75rem;
}

@media (max-width: 56rem) {
  .panel { padding-inline: 0.625rem }
}

/* A mark swells and glows as it sounds. */
.ringing {
  filter: brightness(1.25) drop-shadow(0 0 6px var(--tint, white));
  transform-box: fill-box;
  transform-origin: center;
}

@media (prefers-reduced-motion: no-preference) {
  .ringing { animation: swell 220ms ease-out }
}

@keyframes swell {
  from { scale: var(--swell, 1.7) }
}
