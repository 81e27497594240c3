.advice { color: var(--muted-foreground) }
.advice b { color: var(--foreground); white-space: nowrap }
