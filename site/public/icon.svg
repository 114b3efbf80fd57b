<svg xmlns="http://www.w3.org/2000/svg" viewBox="0 0 32 32" stroke-linecap="round">
  <rect width="32" height="32" rx="6" fill="#1a1822"/>
  <path d="M2 7L21 4" stroke="#b9bdcc" stroke-width="2"/>
  <path d="M21 5L18 11" stroke="#f2b544" stroke-width="6"/>
  <rect x="6" y="17" width="20" height="11" fill="#6a69b4" stroke="#fff" stroke-width="1.5"/>
</svg>
