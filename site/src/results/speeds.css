details { padding: 0; border: 0 }
.workings {
  display: grid;
  grid-template-columns: repeat(auto-fit, minmax(17rem, 1fr));
  gap: 1rem 2.5rem;
  padding-top: 0.6rem;
}
h3 { margin: 0; font-size: 1em }
.hop { margin-top: 1rem; color: var(--primary-text); font-size: 1.05em }
.slower { padding-top: 1rem; font-weight: 600 }
ul { margin: 0.4rem 0; padding: 0; list-style: none }
li {
  display: flex;
  justify-content: space-between;
  padding-block: 0.15rem;
  font-variant-numeric: tabular-nums;
}
.subtotal { border-top: 1px solid var(--border); font-weight: 600 }
