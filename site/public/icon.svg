<svg xmlns="http://www.w3.org/2000/svg" viewBox="0 0 32 32" fill="none" stroke-width="3.5" stroke-linecap="round">
  <rect width="32" height="32" rx="7" fill="#131c2b"/>
  <path d="M 6 6 Q 18 16 6 26" stroke="#ffab40"/>
  <path d="M 26 6 Q 14 16 26 26" stroke="#5cc8e8"/>
</svg>
