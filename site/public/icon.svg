<svg xmlns="http://www.w3.org/2000/svg" viewBox="-16 -16 32 32">
  <circle r="16" fill="#1c6a50"/>
  <rect x="-7" y="-10" width="14" height="20" rx="1.5" fill="#d9d0b8" transform="translate(-3 0) rotate(-20)"/>
  <g transform="translate(2.5 0) rotate(12)">
    <rect x="-7" y="-10" width="14" height="20" rx="1.5" fill="#fcf8ec"/>
    <path d="M 0 -2 C 1 -6 5 -5 5 -2 C 5 1 1.5 2.5 0 5 C -1.5 2.5 -5 1 -5 -2 C -5 -5 -1 -6 0 -2" fill="#c81e36"/>
  </g>
</svg>
