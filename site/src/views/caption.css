.caption {
  position: absolute;
  bottom: 9%;
  left: 50%;
  translate: -50%;
  width: max-content;
  max-width: 94%;
  margin: 0;
  padding: 0.15em 0.6em;
  border-radius: 0.2em;
  background: #0b0912b8;
  color: color-mix(in srgb, var(--tint) 45%, #fff);
  font: max(0.8rem, 2.3cqw) / 1.3 var(--font-heading);
  pointer-events: none;
}

.unsaid { opacity: 0.55; }
.muddy { filter: blur(0.05em); }
.lost { filter: blur(0.13em); }
