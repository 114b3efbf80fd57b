.script { display: grid; gap: 2px; margin: 0; padding: 0; list-style: none; }

li {
  display: grid;
  grid-template-columns: minmax(0, 1fr) auto;
  align-items: center;
  margin: 0;
  padding: 0.2rem 0.6rem;
  border-left: 3px solid transparent;
  border-radius: 0 4px 4px 0;
  transition: background 0.2s;
}

li[aria-current="true"] { border-color: var(--tint); background: #ffffff12; }
p { margin: 0; font: 0.98rem / 1.25 var(--font-heading); }

.heading { grid-column: 1 / -1; display: flex; align-items: center; gap: 0.4rem; height: 1.25rem; white-space: nowrap; }
strong { color: var(--tint); font-size: 0.72rem; letter-spacing: 0.08em; text-transform: uppercase; }
i { flex: 1; min-width: 0; overflow: hidden; text-overflow: ellipsis; }
i, .count, .fault { color: var(--muted-foreground); font-size: 0.75rem; }

.source { font-size: 0.75rem; }

.grade {
  padding: 0 0.45rem;
  border-radius: 3px;
  background: var(--tint);
  color: #14121a;
  font-size: 0.75rem;
  font-weight: 700;
  line-height: 1.15rem;
}

.word.muddy { opacity: 0.68; }
.word.lost { opacity: 0.5; text-decoration: line-through; text-decoration-color: var(--lost); }

.starts { display: flex; margin-right: -0.3rem; }
.starts button { color: var(--muted-foreground); }
.starts button:hover:enabled { color: var(--primary); }

@media (pointer: fine) {
  .starts button { width: 1.5rem; min-width: 0; min-height: 1.5rem; padding: 0; }
}
