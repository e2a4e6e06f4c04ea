<svg xmlns="http://www.w3.org/2000/svg" viewBox="0 0 32 32">
  <rect width="32" height="32" rx="7" fill="#b7d698"/>
  <path d="M20 0v8c0 8-8 8-8 16v8H7a7 7 0 0 1-7-7V7a7 7 0 0 1 7-7z" fill="#ecd596"/>
  <path d="M20 0v8c0 8-8 8-8 16v8" fill="none" stroke="#2f8fc7" stroke-width="6"/>
</svg>
