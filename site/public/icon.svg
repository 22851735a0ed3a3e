<svg xmlns="http://www.w3.org/2000/svg" viewBox="0 0 32 32">
  <rect width="32" height="32" rx="7" fill="#27437f"/>
  <path d="M7 8h7M13 16h7M19 24h6M24 8h1M7 24h1" stroke="#f4ecd8" stroke-width="5.5" stroke-linecap="round"/>
  <path d="M13 16h7" stroke="#f0b24a" stroke-width="5.6" stroke-linecap="round"/>
</svg>
