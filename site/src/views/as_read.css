.remarks { display: block; color: var(--muted-foreground); white-space: normal }
.left-out, .skipped { color: var(--muted-foreground) }
.skipped { margin: 0 }
h3 { margin: 0.4rem 0 -0.6rem; font-size: 1.05rem }
