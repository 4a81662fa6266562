<svg xmlns="http://www.w3.org/2000/svg" viewBox="0 0 32 32">
  <rect width="32" height="32" rx="6" fill="#131d4d"/>
  <path d="M16 3l7 13a8 8 0 1 1-14 0z" fill="#e9c476"/>
</svg>
