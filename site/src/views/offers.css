.offers { display: grid; grid-template-columns: minmax(0, 1fr); gap: 0.5rem }
h3 { font: 600 1rem var(--font-sans) }
p { margin: 0; color: var(--muted-foreground) }

.offer {
  display: grid;
  grid-template-columns: auto minmax(0, 1fr);
  align-items: start;
  gap: 0.6rem;
  padding: 0.6rem 0.75rem;
  border: 1px solid var(--tape);
  border-radius: var(--radius);
  opacity: 1;
}

.offer:has(:checked) { border-color: var(--foreground); background: var(--sheet) }
.offer input { margin-top: 0.15rem }

/* A key's first lines are enough to know it by. As read has all of it. */
code { display: -webkit-box; -webkit-box-orient: vertical; -webkit-line-clamp: 3; overflow: hidden }
small { display: block; color: var(--caution); overflow-wrap: anywhere }
