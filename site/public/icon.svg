<svg xmlns="http://www.w3.org/2000/svg" viewBox="0 0 32 32">
  <rect width="32" height="32" rx="6" fill="#241f3d"/>
  <path d="M8 24 5 9l7 6 4-9 4 9 7-6-3 15z" fill="#f6c445"/>
  <path d="M0 22q4-3 8 0t8 0 8 0 8 0v4a6 6 0 0 1-6 6H6a6 6 0 0 1-6-6z" fill="#2a97a8" opacity=".9"/>
</svg>
