progress { width: 8rem }
.tally { flex: 1 1 12rem; margin: 0; color: var(--muted-foreground) }

.left-out { display: grid; gap: 0.3rem; padding-inline-start: 0.8rem; border-inline-start: 3px solid var(--caution) }
.by-hand { padding-inline-start: 0.8rem; border-inline-start: 3px solid var(--caution) }
.left-out p { max-width: none; margin: 0; color: var(--caution); font-weight: 600 }

.steps { display: grid; gap: 0.25rem; margin: 0; padding: 0; list-style: none }
.steps li { min-width: 0; margin: 0 }

h3 {
  margin: 0.8rem 0 0.4rem;
  color: var(--primary-text);
  font-size: 0.78rem;
  letter-spacing: 0.08em;
  text-transform: uppercase;
}

li:first-child h3 { margin-top: 0 }

.step {
  display: grid;
  gap: 0.25rem;
  padding: 0.65rem 0.8rem 0.65rem 2.5rem;
  border: 1px solid transparent;
  border-radius: var(--radius);
}

.next .step { border-color: var(--tape); background: var(--paper) }
.step label { display: flex; align-items: center; gap: 0.7rem; margin-inline-start: -1.7rem; opacity: 1 }
.step input { flex: none }
.step p { max-width: none; margin: 0; color: var(--muted-foreground) }
.step .until { color: var(--caution); font-weight: 600 }
.title { color: var(--foreground); font-weight: 600; overflow-wrap: anywhere }

.done .title { color: var(--muted-foreground); text-decoration: line-through }
.done .edit { opacity: 0.6 }

.edit {
  --tone: var(--muted-foreground);
  display: grid;
  grid-template-columns: 4rem minmax(3rem, 7rem) 3.2rem minmax(0, 1fr) auto 1.75rem;
  align-items: center;
  gap: 0 0.6rem;
  min-height: 1.9rem;
  padding-inline: 0.6rem 0.2rem;
  border-radius: 5px;
  background: color-mix(in srgb, var(--tone) 9%, var(--sheet));
}

.removal { --tone: var(--lost) }
.addition { --tone: var(--mail) }
.edit strong { color: var(--tone); font-size: 0.85rem }
.edit code { overflow-wrap: anywhere }
.value { white-space: break-spaces }
.ttl { color: var(--muted-foreground) }

@media (max-width: 40rem) {
  .step { padding-inline: 2.1rem 0.3rem }
  .edit { display: flex; flex-wrap: wrap; padding-block: 0.2rem }
}
