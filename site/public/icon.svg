<svg xmlns="http://www.w3.org/2000/svg" viewBox="0 0 32 32">
  <rect width="32" height="32" rx="7" fill="#f7b916"/>
  <path d="M7 25v-6M13 25V13M19 25v-6M25 25V7" stroke="#23262b" stroke-width="4" stroke-linecap="round"/>
</svg>
