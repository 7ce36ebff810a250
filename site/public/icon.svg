<svg xmlns="http://www.w3.org/2000/svg" viewBox="0 0 32 32">
  <rect width="32" height="32" rx="6" fill="#2f3941"/>
  <path d="M3 11C14 9 29 8 29 13S14 27 3 14ZM3 12Q20 11 24 19M3 13Q13 13 15 21" fill="none" stroke="#e9dfc4" stroke-width="1.4" stroke-linejoin="round"/>
</svg>
