<svg xmlns="http://www.w3.org/2000/svg" viewBox="0 0 32 32">
  <rect width="32" height="32" rx="6" fill="#fcf7ea"/>
  <path d="M4 4l12 10H4z" fill="#275a9c"/>
  <ellipse cx="23" cy="9.5" rx="6" ry="4.5" fill="#a05a08"/>
  <path d="M4 19h11v8H4z" fill="#2a7150"/>
  <path d="M23 17l6.5 6-6.5 6-6.5-6z" fill="#7b3a8c"/>
</svg>
