.ends {
  display: grid;
  grid-template-columns: repeat(auto-fit, minmax(min(20rem, 100%), 1fr));
  gap: 1rem;
}
.figures { display: flex; align-items: center; justify-content: space-between; gap: 0.5rem }

dl {
  display: grid;
  flex: none;
  grid-template-columns: auto auto;
  align-items: baseline;
  gap: 0.3rem 1rem;
  margin: 0;
}
dt { color: var(--muted-foreground); font-weight: 400 }
dd { margin: 0; font-size: 1.05rem; font-weight: 600; font-variant-numeric: tabular-nums }

.shared, .antennas dl { justify-content: start }
.antennas { grid-template-columns: repeat(auto-fit, minmax(min(17rem, 100%), 1fr)); column-gap: 3.3rem }
.antennas dl { margin-top: 0.5rem }
h3 { margin: 0; font-size: 1em }

svg { width: 8rem; min-width: 0 }
text { fill: #fff; font-size: 10px; text-anchor: middle }
