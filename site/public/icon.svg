<svg xmlns="http://www.w3.org/2000/svg" viewBox="0 0 32 32">
  <circle cx="16" cy="16" r="16" fill="#ffd877"/>
  <path d="M7 12a9 9 0 0 1 18 0c0 5-5 7-7 11h-4c-2-4-7-6-7-11" fill="#15141c"/>
  <rect x="13" y="25" width="6" height="4" rx="1" fill="#b8402f"/>
</svg>
