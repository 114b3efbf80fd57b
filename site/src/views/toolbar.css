.toolbar { display: flex; align-items: center; gap: 0.5rem 1rem; }
.buttons { display: flex; flex: none; gap: 0.5rem; }

/* This always has room for two lines, so that the stage doesn't move under the pointer. */
p { display: flex; flex: 1; align-items: center; min-height: 2.6em; margin: 0; line-height: 1.3; }
.spoiled { color: var(--lost); }

@media (max-width: 620px) {
  .toolbar { flex-direction: column; align-items: stretch; }
  p { flex: none; }
  button { flex: auto; }
}
