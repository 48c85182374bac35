.cover {
  position: fixed;
  z-index: 3;
  width: 3rem;
  height: 3rem;
  translate: -50% -50%;
  touch-action: manipulation;
}
