<svg xmlns="http://www.w3.org/2000/svg" viewBox="0 0 32 32">
  <rect width="32" height="32" rx="7" fill="#14204a"/>
  <circle cx="16" cy="11" r="5" fill="#b97a52"/>
  <path d="M8 29q0-12 8-12t8 12z" fill="#d13a5c"/>
  <path d="M8 19q-9 6 7 5t10-9" fill="none" stroke="#ffd27a" stroke-width="2.5" stroke-linecap="round"/>
</svg>
