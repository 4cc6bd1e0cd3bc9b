<svg xmlns="http://www.w3.org/2000/svg" viewBox="0 0 32 32">
  <rect width="32" height="32" rx="7" fill="#14303d"/>
  <path d="M16 5v22M6.5 10.5l19 11M25.5 10.5l-19 11" stroke="#a9dcef" stroke-width="3" stroke-linecap="round"/>
</svg>
