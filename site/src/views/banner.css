.banner {
  --tone: var(--muted-foreground);
  display: grid;
  grid-template-columns: auto minmax(0, 1fr);
  align-items: center;
  gap: 0.9rem 1rem;
  padding: 1rem 1.25rem;
  border: 1px solid color-mix(in srgb, var(--tone) 35%, transparent);
  border-radius: 12px;
  background: color-mix(in srgb, var(--tone) 7%, var(--sheet));
  outline: none;
}

.tone-blocked { --tone: var(--lost) }
.tone-caught { --tone: var(--caution); background: light-dark(#fff5dc, #302512) }
.tone-clear { --tone: var(--mail) }

.stamp {
  display: grid;
  place-items: center;
  width: 3rem;
  height: 3rem;
  border: 2px dashed;
  border-radius: 50%;
  color: var(--tone);
  rotate: -8deg;
}

.stamp :global(svg) { width: 1.5rem; height: 1.5rem }

h2 { margin-bottom: 0.15rem; font-size: 1.1rem; line-height: 1.3 }
h2, p { max-width: none; overflow-wrap: anywhere; text-wrap: wrap }
p { margin: 0 }

.mending {
  grid-column: 1 / -1;
  display: grid;
  grid-template-columns: minmax(0, 1fr);
  gap: 0.5rem;
  margin: 0;
  padding: 0;
  list-style: none;
}

.mending li {
  display: flex;
  flex-wrap: wrap;
  align-items: baseline;
  gap: 0.3rem 0.8rem;
  margin: 0;
  padding: 0.6rem 0.8rem;
  border-radius: var(--radius);
  background: var(--sheet);
}

.mending strong { min-width: 5.5rem; color: var(--lost) }
.mending li > :nth-child(2) { flex: 1 1 14rem; min-width: 0 }

.mending code {
  display: block;
  overflow: hidden;
  color: var(--muted-foreground);
  text-overflow: ellipsis;
  white-space: nowrap;
}
