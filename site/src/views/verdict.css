.verdict { padding: 0.2rem 0.75rem 0.7rem; border-bottom: 1px solid var(--border); }
.headline { display: flex; align-items: center; justify-content: space-between; gap: 0.5rem; }
h2 { margin: 0; font: italic 700 1.35rem / 1.3 var(--font-heading); color: var(--primary); }
.spoiled h2 { color: var(--lost); }
p { margin: 0.15rem 0 0; }
.remark { font: italic 1rem / 1.3 var(--font-heading); }
.score, .best-edit { color: var(--muted-foreground); font-size: 0.85rem; }
.best-edit { padding-inline: 0.75rem; }
.verdict .best-edit { padding: 0; }

.stars { display: inline-flex; color: #ffffff40; }
.stars span { display: flex; }
.earned { color: var(--primary); }
.earned :global(svg) { fill: currentColor; }
