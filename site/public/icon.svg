<svg xmlns="http://www.w3.org/2000/svg" viewBox="0 0 32 32">
  <rect width="32" height="32" rx="7" fill="#1c5fa8"/>
  <circle cx="21" cy="11" r="6" fill="#ffd366"/>
  <path d="M2 27 12 11l6 9 4-4 8 11z" fill="#fff"/>
</svg>
