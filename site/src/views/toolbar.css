.toolbar { display: flex; flex-wrap: wrap; align-items: center; gap: 0.5rem 1rem; }
.buttons { display: flex; flex: auto; flex-wrap: wrap; gap: 0.5rem; }
button { flex: auto; }

/* The stage mustn't move under the pointer, so this is two lines high whatever it says. Where that
   leaves too little room beside the buttons, they go below it. */
p { display: flex; flex: 1000 1 18em; align-items: center; height: 2.6em; margin: 0; line-height: 1.3; }
.spoiled { color: var(--lost); }
