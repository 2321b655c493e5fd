<svg xmlns="http://www.w3.org/2000/svg" viewBox="0 0 32 32" fill="none" stroke-width="3" stroke-linecap="round">
  <rect width="32" height="32" rx="7" fill="#dfe4f7"/>
  <path d="M8 26c7 3 12-4 20-1" stroke="#8a90bd"/>
  <path d="M4 18c24 0 13-14 9-12S6 18 26 18" stroke="#d9561e"/>
</svg>
