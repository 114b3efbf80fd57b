.meters { display: grid; grid-template-columns: repeat(3, minmax(0, 1fr)); gap: 1.25rem; }
.meter { display: flex; flex-wrap: wrap; justify-content: space-between; align-items: baseline; gap: 0.15rem 0.5rem; }

/* A long note is clipped. If it wrapped, it would move the controls below it during a take. */
small {
  flex: 1;
  overflow: hidden;
  color: var(--muted-foreground);
  font-variant-numeric: tabular-nums;
  text-align: end;
  text-overflow: ellipsis;
  white-space: nowrap;
}

.bar {
  width: 100%;
  height: 0.6rem;
  background: #ffffff14;
  mask: repeating-linear-gradient(90deg, #000 0 6px, transparent 6px 8px);
}

.bar div { height: 100%; background: var(--tint); }

@media (max-width: 620px) {
  .meters { gap: 0.6rem; }
  small { flex-basis: 100%; text-align: start; font-size: 0.72rem; }
}
