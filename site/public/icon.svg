<svg xmlns="http://www.w3.org/2000/svg" viewBox="0 0 32 32">
  <path d="M8,4H24Q33,4 29,13L21,27Q16,34 11,27L3,13Q-1,4 8,4Z" fill="#ea4a35"/>
  <path d="M8,9Q16,6 24,9Q16,18 8,9Z" fill="#4a130c"/>
  <circle cx="16" cy="20" r="3" fill="#17140f" stroke="#dfe1e3" stroke-width="1.5"/>
</svg>
