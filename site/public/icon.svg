<svg xmlns="http://www.w3.org/2000/svg" viewBox="0 0 32 32">
  <rect width="32" height="32" rx="7" fill="#123f52"/>
  <path d="M5 27q11-10 22 0z" fill="#e0b458"/>
  <path d="M15 23v-6C9 17 7 13 7 9c5 0 8 2 9 6 1-6 4-9 10-9 0 6-3 10-9 11v6z" fill="#9fd58a"/>
</svg>
