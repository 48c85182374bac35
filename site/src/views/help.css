h2 { font-size: 1.5rem; font-family: var(--font-heading); outline: none }
li + li { margin-top: 0.375rem }
strong { color: var(--primary) }
