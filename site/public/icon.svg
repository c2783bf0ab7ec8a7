<svg xmlns="http://www.w3.org/2000/svg" viewBox="0 0 32 32">
  <rect width="32" height="32" rx="7" fill="#1d4f91"/>
  <path d="M12 25V8h5.5a5 5 0 0 1 0 10H12" fill="none" stroke="#fff" stroke-width="4"/>
</svg>
