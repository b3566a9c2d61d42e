<svg xmlns="http://www.w3.org/2000/svg" viewBox="0 0 32 32">
  <rect width="32" height="32" rx="7" fill="#44878a"/>
  <path d="M3 14l6 3h9v-6h5v9a7 7 0 0 1-7 6h-4a8 8 0 0 1-9-12z" fill="#fffdf4"/>
  <ellipse cx="26" cy="11" rx="4" ry="1.8" fill="#f7931e"/>
  <circle cx="20.5" cy="10" r="4.5" fill="#fffdf4"/>
  <circle cx="22" cy="9" r="1" fill="#17130f"/>
</svg>
