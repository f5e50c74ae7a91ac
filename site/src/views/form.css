/* The form is a cardboard box, with a strip of tape across its top. */
.form {
  position: relative;
  display: grid;
  grid-template-columns: minmax(0, 1fr);
  gap: 1.4rem;
  padding: 1.6rem 1.25rem 1.25rem;
  border: 1px solid var(--tape);
  border-radius: 12px;
  background: var(--cardboard);
  --code-min-height: 13rem;
  --code-max-height: 19rem;
}

.form::before {
  content: "";
  position: absolute;
  inset: -0.5rem auto auto calc(50% - 3.5rem);
  width: 7rem;
  height: 1.3rem;
  background: var(--tape);
  opacity: 0.85;
  rotate: -1.5deg;
}

.part { display: grid; grid-template-columns: minmax(0, 1fr); gap: 0.7rem }

h2 { display: flex; align-items: center; gap: 0.55rem; font-size: 1.1rem }

h3 { font: 600 1rem var(--font-sans) }

.numeral {
  display: grid;
  place-items: center;
  width: 1.5rem;
  height: 1.5rem;
  border-radius: 50%;
  background: var(--foreground);
  color: var(--paper);
  font: 600 0.8rem var(--font-sans);
}

.pair {
  display: grid;
  grid-template-columns: repeat(auto-fit, minmax(9.5rem, 1fr));
  align-items: start;
  gap: 0.7rem;
}

input:not([type="radio"]) { width: 100%; background: var(--sheet) }

.hint { justify-self: start; height: auto; text-align: start; white-space: normal }

.choice {
  display: flex;
  align-items: center;
  gap: 0.5rem;
  padding: 0.6rem 0.75rem;
  border: 1px solid var(--tape);
  border-radius: var(--radius);
}

.choice:has(:checked) { border-color: var(--foreground); background: var(--sheet) }
