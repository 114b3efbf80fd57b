.grip { display: flex; flex-wrap: wrap; align-items: center; justify-content: center; gap: 0.4rem 1rem; }
.grip > div { display: none; flex: auto; gap: 0.4rem; }
button { flex: auto; }
p { margin: 0; color: var(--muted-foreground); font-size: 0.9rem; }
b { color: var(--foreground); }
.for-touch { display: none; }

@media (pointer: coarse) {
  .for-mouse { display: none; }
  .for-touch { display: block; }
  .grip > div { display: flex; }
}
