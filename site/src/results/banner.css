.banner {
  --tone: var(--bad);
  display: flex;
  flex-wrap: wrap;
  align-items: center;
  gap: 0 1rem;
  padding: 0.25rem 1rem;
  border-radius: var(--radius);
  background: color-mix(in srgb, var(--tone) 11%, var(--card));
}
.approved { --tone: var(--good) }

.stamp {
  display: flex;
  flex: none;
  align-items: center;
  gap: 0.4rem;
  margin: 0;
  padding: 0.3rem 0.65rem;
  border: 2px solid;
  border-radius: 0.4rem;
  color: var(--tone);
  font-size: 0.95rem;
  font-weight: 800;
  letter-spacing: 0.04em;
  rotate: -2deg;
}

/* It has room for its longest words, or the drawing below would jump about during a drag. */
.findings { display: grid; flex: 1 1 14rem; align-content: center; min-height: 5rem }
p { margin: 0; line-height: 1.35; overflow-wrap: anywhere }

.caution { display: flex; gap: 0.35rem; color: var(--caution); font-weight: 600 }
.caution > :global(svg) { flex: none; margin-block-start: 0.1rem }
.on-mast, .left-out { flex-basis: 100%; padding-block-end: 0.4rem }

@media (width < 78rem) {
  .banner { row-gap: 0.5rem; padding-block: 0.8rem }
  .findings { min-height: 0 }
}
