<svg xmlns="http://www.w3.org/2000/svg" viewBox="0 0 32 32" stroke-width="3" stroke-linecap="round">
  <rect width="32" height="32" rx="6" fill="#1c1a17"/>
  <path d="M7 9h18M7 16h5M7 23h12" stroke="#fffefb"/>
  <path d="M17 16h8" stroke="#f0544f"/>
</svg>
