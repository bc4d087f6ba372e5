<svg xmlns="http://www.w3.org/2000/svg" viewBox="0 0 32 32">
  <rect width="32" height="32" rx="7" fill="#0d6e6e"/>
  <path d="M5 8h7v7H5zm8 0h5v7h-5zM5 17h11v7H5zm12 0h10v7H17z" fill="#fff"/>
  <path d="M19 8h8v7h-8z" fill="#f0a63c"/>
</svg>
