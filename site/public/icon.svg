<svg xmlns="http://www.w3.org/2000/svg" viewBox="0 0 32 32">
  <rect width="32" height="32" rx="7" fill="#141330"/>
  <path d="M6 26 15 17" stroke="#c69c6d" stroke-width="3" stroke-linecap="round"/>
  <path d="M21 3q1 7 8 8-7 1-8 8-1-7-8-8 7-1 8-8" fill="#f5d27a"/>
</svg>
