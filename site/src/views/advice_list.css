/* Each piece of advice looks like a label that's stuck on a box. */
.advice {
  display: grid;
  grid-template-columns: repeat(auto-fit, minmax(15rem, 1fr));
  gap: 0.75rem;
  margin: 0;
  padding: 0;
  list-style: none;
}

li {
  margin: 0;
  padding: 0.75rem 0.9rem;
  border: 1px solid var(--tape);
  border-top-width: 5px;
  border-radius: 4px;
  background: var(--sheet);
  overflow-wrap: anywhere;
}

p { margin: 0.2rem 0 0; color: var(--muted-foreground) }
