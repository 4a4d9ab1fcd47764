<svg xmlns="http://www.w3.org/2000/svg" viewBox="0 0 32 32">
  <rect width="32" height="32" rx="7" fill="#17635a"/>
  <path d="M5 23v-9l7-6 7 6v9zM13 25v-9l7-6 7 6v9z" fill="none" stroke="#fff" stroke-width="2" stroke-linejoin="round"/>
</svg>
