.score {
  --gutter: 44px;
  container-type: inline-size;
  overflow-x: auto;
}

.lanes {
  display: grid;
  gap: 0.5rem;
  padding-bottom: 2px;
}
