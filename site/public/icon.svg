<svg xmlns="http://www.w3.org/2000/svg" viewBox="0 0 32 32">
  <rect width="32" height="32" rx="7" fill="#2f6b57"/>
  <path d="M5 23h22v3H5zM7 10h4v12H7zM12 7h4v15h-4z" fill="#fdfaf4"/>
  <path d="m17 11 4-1.5 4.5 11-4 1.5z" fill="#ffd34d"/>
</svg>
