<svg xmlns="http://www.w3.org/2000/svg" viewBox="0 0 32 32">
  <rect width="32" height="32" rx="7" fill="#e8cb98"/>
  <path d="M16 16a2 2 0 0 1 4 0 4 4 0 0 1-8 0 6 6 0 0 1 12 0 8 8 0 0 1-16 0 10 10 0 0 1 14-9"
    fill="none" stroke="#5f3d25" stroke-width="2" stroke-linecap="round"/>
</svg>
