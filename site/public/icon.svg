<svg xmlns="http://www.w3.org/2000/svg" viewBox="0 0 32 32">
  <rect width="32" height="32" rx="8" fill="#ffbe4d"/>
  <path d="M7 8h18M9 12h13M13 16h9M13 20h5M12 24h2" stroke="#16222f" stroke-width="2.25" stroke-linecap="round"/>
</svg>
