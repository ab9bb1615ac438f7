<svg xmlns="http://www.w3.org/2000/svg" viewBox="0 0 32 32">
  <rect width="32" height="32" rx="7" fill="#4f9fdc"/>
  <path d="M13 2l10 11H13z" fill="#fffdf4"/>
  <path d="M6 17h20l-9 8z" fill="#855f4f"/>
  <rect x="5" y="14" width="22" height="4" rx="2" fill="#a9d476"/>
  <ellipse cx="16" cy="28" rx="10" ry="2" fill="#232b4a"/>
</svg>
