h2 { font: italic 700 1.5rem var(--font-heading); color: #f7e7c1; outline: none; }
ul { display: grid; gap: 0.45rem; padding: 0; list-style: none; }
b { color: var(--primary); }
