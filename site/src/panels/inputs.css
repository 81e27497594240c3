label { align-content: start }
input { width: 100%; min-width: 0 }
small.danger { color: var(--bad); overflow-wrap: anywhere }

.picker { display: grid; gap: 0.25rem; font-weight: 500 }
.picker > :global(button) { width: 100%; height: auto; padding-block: 0.4rem }

.part {
  display: grid;
  flex: 1;
  grid-template-columns: 1fr auto;
  column-gap: 1rem;
  font-weight: 400;
  text-align: start;
}
.part b { font-weight: 600 }
.part small { grid-column: 1 / -1 }
