<svg xmlns="http://www.w3.org/2000/svg" viewBox="0 0 32 32">
  <rect width="32" height="32" rx="7" fill="#0a1024"/>
  <path d="M 16 16 C 21 8 28 11 28 16 S 21 24 16 16 S 4 11 4 16 S 11 24 16 16" fill="none" stroke="#e9c46a" stroke-width="3"/>
</svg>
