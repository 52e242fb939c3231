<svg xmlns="http://www.w3.org/2000/svg" viewBox="0 0 32 32">
  <rect x="1" y="1" width="17" height="17" rx="6" fill="#0a7d4f"/>
  <rect x="14" y="14" width="17" height="17" rx="6" fill="#3556c8"/>
  <path d="M9 9L23 23" stroke="#f5924e" stroke-width="4" stroke-linecap="round"/>
</svg>
