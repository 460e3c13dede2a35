<svg xmlns="http://www.w3.org/2000/svg" viewBox="0 0 32 32">
  <rect x="3" y="1" width="26" height="30" rx="2" fill="#f6f0df" stroke="#1c1a17"/>
  <path d="M6 5h20v6H6z" fill="#a8281e"/>
  <path d="M17 14h9v8h-9zM6 14h9v2H6zM6 18h9v2H6zM6 22h9v2H6zM6 26h20v2H6z" fill="#1c1a17"/>
</svg>
