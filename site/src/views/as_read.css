.remarks { display: block; color: var(--muted-foreground); white-space: normal }
.left-out, .skipped { color: var(--muted-foreground) }
.skipped { margin: 0 }
