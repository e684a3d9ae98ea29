<svg xmlns="http://www.w3.org/2000/svg" viewBox="0 0 32 32">
  <rect width="32" height="32" rx="8" fill="#1857c4"/>
  <path d="M6 25v-6h6.5M12.5 25V13.5h7M19.5 25V8H26v17" fill="none" stroke="#ffd23f" stroke-width="2.4" stroke-linecap="round" stroke-linejoin="round"/>
</svg>
