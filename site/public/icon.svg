<svg xmlns="http://www.w3.org/2000/svg" viewBox="0 0 32 32">
  <rect width="32" height="32" rx="7" fill="#17132e"/>
  <path d="M7 25 18 9C25 1 35 22 17 23 0 24 3 6 11 12L23 25" fill="none" stroke="#db8d38" stroke-width="3.5" stroke-linecap="round"/>
</svg>
