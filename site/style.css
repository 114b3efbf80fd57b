@import "stet/look";

@palette { color: #f2b544; gray: cool }

:root {
  --font-heading: "Iowan Old Style", "Palatino Linotype", Palatino, Georgia, "Liberation Serif", serif;
  --font-size: 15px;

  /* The two actors, and the four grades. */
  --first: #7cc7ff;
  --second: #ffa3c8;
  --crisp: #5fe3a1;
  --clear: #c4e36a;
  --muddy: #ffb14e;
  --lost: #ff6b6b;

  --panel: #1a1822;
}

/* Anything that belongs to an actor or shows a grade takes its color from --tint. */
.first { --tint: var(--first); }
.second { --tint: var(--second); }
.crisp { --tint: var(--crisp); }
.clear { --tint: var(--clear); }
.muddy { --tint: var(--muddy); }
.lost { --tint: var(--lost); }

html, body { background: #0f0e14; }

/* The stage is as large as it can be while the whole page fits the window. */
.page {
  --script-width: 20rem;
  box-sizing: border-box;
  width: min(100%, max(62rem, (100dvh - 16.5rem) * 16 / 9 + var(--script-width) + 3.5rem));
  margin: 0 auto;
  padding: 0.75rem 1.25rem;
  background: none;
}

.page > header {
  position: relative;
  display: flex;
  flex-wrap: wrap;
  align-items: center;
  gap: 0.25rem 1.5rem;
  margin-bottom: 0.6rem;
}

h1 { margin: 0; font: italic 700 1.9rem / 1.2 var(--font-heading); color: #f7e7c1; }
[role="tab"] .stars { font-size: 0.72rem; }
.switches { display: flex; align-items: center; margin-left: auto; }

/* The header mustn't change its size, or the stage would move. So a notice about the sound lies in
   the title's place, and a switch that's of no use still takes up its room. */
.sound-notice {
  position: absolute;
  inset: 0 auto auto 0;
  display: flex;
  align-items: center;
  width: 12.75rem;
  height: 2.2rem;
  margin: 0;
  color: var(--primary);
  font-size: 0.8rem;
  line-height: 1.15;
}

header:has(.sound-notice) h1 { opacity: 0; pointer-events: none; }
.switches .unused { visibility: hidden; }

.scene {
  display: grid;
  grid-template-columns: minmax(0, 1fr) var(--script-width);
  gap: 1rem;
  padding: 0;
}

.floor { display: grid; grid-template-columns: minmax(0, 1fr); gap: 0.6rem; align-content: start; }

aside {
  display: grid;
  grid-template-columns: minmax(0, 1fr);
  gap: 0.5rem;
  align-content: start;
  padding: 0.7rem 0.4rem;
  border-radius: var(--radius);
  background: var(--panel);
}

/* Beside the stage, a long report scrolls, so that the page keeps its height. The column stays
   within the window even if the page doesn't, so what it scrolls to is seen. */
@media (min-width: 901px) {
  aside {
    position: sticky;
    top: 0;
    contain: size;
    max-height: calc(100dvh - 4rem);
    grid-auto-rows: max-content;
    overflow-y: auto;
  }
}

/* A short window narrows the page, and the header may then take two rows. */
@media (min-width: 901px) and (max-height: 640px) {
  aside { max-height: calc(100dvh - 6.5rem); }
}

@media (max-width: 1150px) {
  .switches > button > span { display: none; }
}

@media (max-width: 900px) {
  .page { width: min(100%, max(36rem, (100dvh - 4rem) * 16 / 9)); padding: 0.6rem; }
  .scene { grid-template-columns: minmax(0, 1fr); }
  [role="tablist"] { order: 1; width: 100%; }
}

@media (max-width: 620px) {
  h1 { font-size: 1.6rem; }
  [role="tab"] { flex-direction: column; gap: 0.1rem; font-size: 0.9rem; }
}

/* On a phone that's held sideways, the stage and the meters take the height that the header leaves,
   and the buttons go beside them. */
@media (max-height: 500px) and (min-width: 560px) and (max-width: 1000px) {
  .page { width: 100%; padding: 0.2rem 0.6rem 0.6rem; }
  .page > header { flex-wrap: nowrap; gap: 1rem; height: 2.75rem; margin-bottom: 0.3rem; }
  h1 { flex: 1; min-width: 0; max-width: max-content; overflow: hidden; font-size: 1.3rem; text-overflow: ellipsis; white-space: nowrap; }
  [role="tablist"] { order: 0; width: auto; }
  [role="tab"] { font-size: 0.9rem; }

  /* Here the title is too short for a notice, but the header's height is fixed. */
  header:has(.sound-notice) h1 { position: absolute; }
  header:has(.sound-notice) [role="tab"] { flex-direction: column; gap: 0.1rem; }
  .switches:has(.sound-notice) { flex: 1; }
  .sound-notice { position: static; flex: 1; width: auto; font-size: clamp(0.65rem, 1.8vw, 0.8rem); }

  .scene { grid-template-columns: minmax(0, 1fr); }
  aside { position: static; contain: none; max-height: none; }

  .floor {
    grid-template:
      "stage toolbar" auto
      "stage grip" auto
      "meters grip" auto
      ". grip" 1fr
      "timeline timeline" auto
      / minmax(0, calc((100dvh - 6.4rem) * 16 / 9)) minmax(13rem, 1fr);
    gap: 0.3rem 0.75rem;
    align-items: start;
  }

  .stage { grid-area: stage; }
  .meters { grid-area: meters; font-size: 0.85rem; }
  .toolbar { grid-area: toolbar; font-size: 0.85rem; }
  .timeline { grid-area: timeline; }
  .grip { grid-area: grip; align-self: stretch; align-content: end; }
}
