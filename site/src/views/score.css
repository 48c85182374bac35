.score {
  --gutter: 44px;
  container-type: inline-size;
  overflow-x: auto;
}

.lanes {
  display: grid;
  gap: 0.5rem;
  padding-bottom: 2px;

  /* A note that swells at the loop's end would otherwise flash a scroll bar. */
  overflow: clip;
}

.more {
  position: sticky;
  left: 0;
  display: none;
}

@container (width < 588px) {
  .steps-32 { display: block }
}

@container (width < 452px) {
  .steps-24 { display: block }
}
