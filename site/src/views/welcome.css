.stages {
  grid-template-columns: repeat(auto-fit, minmax(min(17rem, 100%), 1fr));
  gap: 2rem;
  margin: 0;
  padding: 2rem;
  list-style: none;
}

li { display: grid; justify-items: start; gap: 0.4rem; margin: 0 }
li > :global(svg) { width: 1.6rem; height: 1.6rem; color: var(--primary-text) }
code { color: var(--muted-foreground) }
.result { padding: 0.2rem 0.5rem; border-radius: 4px; background: var(--cardboard); color: var(--foreground) }
