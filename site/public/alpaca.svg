<svg xmlns="http://www.w3.org/2000/svg" viewBox="0 0 64 64">
  <rect width="64" height="64" rx="14" fill="#a3283c"/>
  <g fill="#fdf3e1">
    <ellipse cx="21" cy="15" rx="3.6" ry="9" transform="rotate(-14 21 15)"/>
    <ellipse cx="43" cy="15" rx="3.6" ry="9" transform="rotate(14 43 15)"/>
    <circle cx="25" cy="23" r="6"/><circle cx="32" cy="20" r="6"/><circle cx="39" cy="23" r="6"/>
    <ellipse cx="32" cy="35" rx="15" ry="14"/>
    <path d="M21 42h22l2 22H19z"/>
  </g>
  <ellipse cx="32" cy="40" rx="7" ry="6" fill="#e6c9a3"/>
  <g fill="#3a2420"><circle cx="24.5" cy="32" r="1.9"/><circle cx="39.5" cy="32" r="1.9"/></g>
  <path d="M29.5 37.5 32 39.5l2.5-2M32 39.5V42m-3 .8q3 1.4 6 0" fill="none" stroke="#3a2420" stroke-width="1.4" stroke-linecap="round"/>
  <circle cx="16.5" cy="14" r="3" fill="#f2b134"/><circle cx="47.5" cy="14" r="3" fill="#3fb8a5"/>
</svg>
