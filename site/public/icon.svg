<svg xmlns="http://www.w3.org/2000/svg" viewBox="0 0 32 32" fill="none" stroke-linecap="round">
  <rect width="32" height="32" rx="7" fill="#0b0e14"/>
  <circle cx="8" cy="16" r="3" fill="#74d2ff"/>
  <path d="M13 11a7 7 0 0 1 0 10M17 8a12 12 0 0 1 0 16" stroke="#74d2ff" stroke-width="2"/>
  <path d="M26 6v20" stroke="#ffb65c" stroke-width="3"/>
</svg>
