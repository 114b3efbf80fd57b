.stage {
  position: relative;
  container-type: inline-size;
  overflow: hidden;
  border-radius: var(--radius);
  background: #000;
  box-shadow: 0 0 0 1px var(--border);
  cursor: crosshair;
  touch-action: none;
  user-select: none;
  -webkit-user-select: none;
}

.stage:focus-visible { outline: 1px solid var(--primary); outline-offset: 1px; }
.stage > * { pointer-events: none; }
.picture { display: block; width: 100%; aspect-ratio: 16 / 9; }

.playback { cursor: pointer; }
.vignette { position: absolute; inset: 0; background: radial-gradient(closest-corner, #ffd9a012 55%, #12081c70); }

.missing {
  display: grid;
  place-content: center;
  margin: 0;
  background: #0b0912;
  color: #f7e7c1;
  font: italic 700 6cqw var(--font-heading);
  outline: 0.5cqw double #f7e7c180;
  outline-offset: -4cqw;
}

.alarm-tag {
  position: absolute;
  right: 2%;
  bottom: 2%;
  margin: 0;
  padding: 0.1em 0.6em;
  border-radius: 0.2em;
  background: #c81e2c;
  color: #fff;
  font: 700 max(0.7rem, 1.7cqw) var(--font-sans);
  letter-spacing: 0.06em;
  text-transform: uppercase;
}

.welcome {
  position: absolute;
  inset: auto 0 0;
  padding: 6cqw 14cqw 2.4cqw;
  background: linear-gradient(transparent, #0b0912e6 38%);
  color: #e9e4ee;
  font-size: max(0.7rem, 1.85cqw);
  line-height: 1.35;
  text-align: center;
}

.welcome strong { display: block; color: #f7e7c1; font: italic 700 1.8em / 1.4 var(--font-heading); }

@container (max-width: 480px) {
  .welcome { padding-inline: 3cqw; }
  .welcome strong { font-size: 1.35em; }
}

.shout {
  position: absolute;
  inset: auto 0 9% 14%;
  margin: 0;
  text-align: center;
  font: italic 700 7cqw var(--font-heading);
  color: #fff;
  text-shadow: 0 0.3cqw 1.5cqw #000;
  animation: shout 0.2s ease-out;
}

.slate { position: absolute; left: 45%; bottom: 5%; width: 24%; rotate: -3deg; color: #fff; }

.stick, .board::before {
  height: 2.6cqw;
  border-radius: 0.3cqw;
  background: repeating-linear-gradient(120deg, #f4f1ea 0 2.4cqw, #16151b 2.4cqw 4.8cqw);
}

.stick { transform-origin: 0 100%; rotate: -14deg; }
.stick.shut { rotate: 0deg; }

.board {
  display: grid;
  grid-template-columns: 1fr auto;
  align-items: center;
  border-radius: 0.4cqw;
  background: #16151b;
  box-shadow: 0 0.6cqw 2cqw #000a;
  font: 600 1.7cqw var(--font-sans);
}

.board::before { content: ""; grid-column: 1 / -1; margin-top: 0.2cqw; }
.board span { padding: 0.8cqw 1.2cqw; grid-column: 1; }
.board span + span { border-top: 1px solid #fff5; }
.board strong { grid-area: 2 / 2 / 4; padding: 0 1.8cqw; font-size: 5.5cqw; border-left: 1px solid #fff5; }

@keyframes shout { from { scale: 1.5; opacity: 0; } }

@media (prefers-reduced-motion: reduce) {
  .shout { animation: none; }
}

/* When the stage is scrolled to, the buttons above it and the meters below it come too. */
.stage { scroll-margin-block: 3.25rem 2.75rem; }
