.days {
  display: grid;
  grid-template-columns: repeat(auto-fit, minmax(6.8rem, 1fr));
  gap: 0.5rem;
  overflow: visible;
  margin: 0;
  padding: 0;
  border: 0;
  box-shadow: none;
}
.days :global([role="tab"]) {
  display: block;
  overflow: hidden;
  height: auto;
  margin: 0;
  padding: 0;
  border: 2px solid var(--border);
  border-radius: var(--radius);
  background: var(--card);
  box-shadow: none;
  color: var(--foreground);
}
.days :global([aria-selected="true"]) {
  border-color: var(--primary-text);
  background: color-mix(in srgb, var(--primary) 10%, var(--card));
}

.day { position: relative; display: grid }
.setup {
  position: absolute;
  top: 2.4rem;
  right: 0;
  padding: 0 0.45rem;
  border-top-left-radius: 0.4rem;
  background: #ffd66b;
  color: #1c2150;
  font-size: 0.7rem;
  line-height: 1.2rem;
}
.day-name { padding: 0.35rem 0 0 0.55rem; font-weight: 600; text-align: start }
.mark {
  position: absolute;
  top: 0;
  right: 0;
  display: flex;
  padding: 0.15rem 0.2rem;
  border-bottom-left-radius: 0.5rem;
  background: var(--card);
  color: var(--good);
}
.failing .mark, .slow { color: var(--bad) }

/* On a narrow card, the unit wraps out of sight. */
.speeds {
  display: flex;
  flex-wrap: wrap;
  gap: 0.55rem;
  overflow: hidden;
  height: 1.55rem;
  padding-inline: 0.55rem;
  font-size: 0.8rem;
}
.unit { color: var(--muted-foreground) }

.thumbnail { width: 100%; height: 3.6rem; background: #1c2150 }
.small-oval { fill: #5ff0c0b3 }
.small-oval.blocked { fill: #ff8585cc }
[data-kind="crowd"] { fill: #f5c563 }
[data-kind="truck"] { fill: #e8ecf4 }
[data-kind="stage"] { fill: #a274e8 }
[data-kind="marquee"] { fill: #f3e9d6 }
[data-kind="trees"] { fill: #41a067 }
[data-kind="wheel"] { fill: #74b8f0 }
