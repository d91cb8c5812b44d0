<svg xmlns="http://www.w3.org/2000/svg" viewBox="0 0 32 32">
  <rect width="32" height="32" rx="7" fill="#2f6b3c"/>
  <path d="M6 6h9v20H6zM17 6h9v9h-9z" fill="#cfe6bd"/>
  <path d="M17 17h9v9h-9z" fill="#e0a648"/>
</svg>
