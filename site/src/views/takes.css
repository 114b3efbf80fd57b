.takes {
  display: flex;
  flex-wrap: wrap;
  gap: 0.3rem;
  max-height: 7rem;
  padding: 3px 0.6rem;
  overflow-y: auto;
}

button { gap: 0.35rem; padding: 0 0.5rem; font-size: 0.82rem; }
button[aria-pressed="true"] { box-shadow: inset 0 0 0 1.5px var(--primary); }
small { color: var(--muted-foreground); font-size: inherit; font-weight: 400; }
.spoiled small { color: var(--lost); }
