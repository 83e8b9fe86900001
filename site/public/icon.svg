<svg xmlns="http://www.w3.org/2000/svg" viewBox="0 0 32 32">
  <rect width="32" height="32" rx="7" fill="#0b4f5c"/>
  <path d="M4 11l6 3c5-7 14-6 18 2-4 8-13 9-18 2l-6 3z" fill="#ffd08a"/>
  <circle cx="22" cy="15" r="1.3" fill="#0b4f5c"/>
</svg>
