<svg xmlns="http://www.w3.org/2000/svg" viewBox="0 0 64 64" stroke="#23202e" stroke-width="3" stroke-linejoin="round" stroke-linecap="round">
  <path d="M32 3 58 17 32 31 6 17Z" fill="#ff9478"/>
  <path d="M6 17 32 31V61L6 47Z" fill="#6fbdf5"/>
  <path d="M58 17 32 31V61L58 47Z" fill="#f7c231"/>
  <path d="M13 43 19 31 25 50M16 40 23 44M50 29 40 34V50L50 45M40 42 47 38.5M27 14 37 20M23 16 31 12M33 22 41 18" fill="none"/>
</svg>
