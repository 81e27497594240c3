.cable-run { display: grid; gap: 0.3rem }
.cable-run span:nth-child(1) { --stretch: #7c5ce0 }
.cable-run span:nth-child(2) { --stretch: #eba21f }
.cable-run span:nth-child(3) { --stretch: #8f8a9c }

.stretches {
  display: flex;
  overflow: hidden;
  height: 0.6rem;
  border-radius: 1rem;
  background: var(--border);
}
.stretches span { background: var(--stretch) }

.legend { display: flex; gap: 0.9rem; color: var(--muted-foreground); font-size: 0.8rem }
.legend span::before { content: "● "; color: var(--stretch) }
