<svg xmlns="http://www.w3.org/2000/svg" viewBox="-16 -16 32 32">
  <g transform="rotate(-10)" fill="#2338a8">
    <rect x="-13" y="-13" width="26" height="26" rx="5" fill="#f7efdc" stroke="#2338a8"/>
    <circle cx="-6.5" cy="-6.5" r="3"/><circle r="3"/><circle cx="6.5" cy="6.5" r="3"/>
  </g>
</svg>
