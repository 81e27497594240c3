ul {
  display: grid;
  gap: 0.15rem;
  margin: -0.4rem -0.5rem;
  padding: 0;
  list-style: none;
  outline: none;
}
li { min-width: 0; border-radius: var(--radius) }
li:hover, .open { background: color-mix(in srgb, var(--primary) 7%, var(--card)) }

.heading {
  display: grid;
  grid-template-columns: 1fr auto;
  gap: 0 0.5rem;
  width: 100%;
  padding: 0.45rem 0.6rem;
}
.heading b { font-weight: 600; overflow-wrap: anywhere }
.badge { grid-area: 1 / 2 / 3; align-self: center }

.details { display: grid; gap: 0.6rem; padding: 0.2rem 0.6rem 0.7rem }
.details > button { justify-self: start }
select { width: 100% }
