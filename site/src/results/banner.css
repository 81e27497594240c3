/* It has room for its longest words, or the drawing below would jump about during a drag. */
.banner {
  --tone: var(--bad);
  display: flex;
  align-items: center;
  gap: 0.5rem 1rem;
  min-height: 5.5rem;
  padding: 0.25rem 1rem;
  border-radius: var(--radius);
  background: color-mix(in srgb, var(--tone) 11%, var(--card));
}
.approved { --tone: var(--good) }

.stamp {
  display: flex;
  flex: none;
  align-items: center;
  gap: 0.4rem;
  margin: 0;
  padding: 0.3rem 0.65rem;
  border: 2px solid;
  border-radius: 0.4rem;
  color: var(--tone);
  font-size: 0.95rem;
  font-weight: 800;
  letter-spacing: 0.04em;
  rotate: -2deg;
}
.findings { flex: 1 1 14rem }
p { margin: 0; line-height: 1.35; overflow-wrap: anywhere }

.caution { display: flex; gap: 0.35rem; color: var(--caution); font-weight: 600 }
.caution > :global(svg) { flex: none; margin-block-start: 0.1rem }

@media (width < 78rem) {
  .banner { flex-wrap: wrap; padding-block: 0.8rem }
}
