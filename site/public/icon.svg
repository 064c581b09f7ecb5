<svg xmlns="http://www.w3.org/2000/svg" viewBox="0 0 32 32">
  <rect width="32" height="32" rx="6" fill="#ffe28a"/>
  <path d="M18 0h8a6 6 0 0 1 6 6v20a6 6 0 0 1-6 6h-8z" fill="#1b1a17"/>
  <circle cx="9.5" cy="16" r="4" fill="#1c6b4a"/>
  <circle cx="25" cy="16" r="3" fill="none" stroke="#ff9480" stroke-width="2"/>
</svg>
