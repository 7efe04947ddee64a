<svg xmlns="http://www.w3.org/2000/svg" viewBox="0 0 32 32">
  <rect width="32" height="32" rx="7" fill="#1b1830"/>
  <path d="M12 4v7m8 -7v7" stroke="#f4d58d" stroke-width="3" stroke-linecap="round"/>
  <path d="M7 11h18v7l-7 6v8h-4v-8l-7 -6z" fill="#ff8a2b"/>
</svg>
