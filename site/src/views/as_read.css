.remarks { display: block; color: var(--muted-foreground); white-space: normal }
.left-out { color: var(--muted-foreground) }
