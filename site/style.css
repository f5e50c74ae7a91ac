@import "stet/look";

@palette { color: #b4531a; gray: warm; buttons: ink }

:root {
  --radius: 8px;
  --font-heading: "Iowan Old Style", "Palatino Linotype", Palatino, Georgia, serif;
  --mono: ui-monospace, "SF Mono", Menlo, Consolas, "DejaVu Sans Mono", monospace;
  --paper: light-dark(#faf6ee, #191613);
  --sheet: light-dark(#fff, #221e1a);
  --background: var(--sheet);
  --cardboard: light-dark(#f0e3cb, #2b241c);
  --tape: light-dark(#dcc391, #55452b);
  --web: light-dark(#1f62b5, #82b6f7);
  --mail: light-dark(#1c7549, #6fd19d);
  --lost: light-dark(#bf2b20, #ff9187);
  --caution: light-dark(#955408, #f0b75e);
}

html, body { background: var(--paper) }

code { font-family: var(--mono); background: none; border: 0; padding: 0 }

.masthead {
  display: flex;
  flex-wrap: wrap;
  align-items: center;
  gap: 0.6rem 0.85rem;
  max-width: 96rem;
  margin-inline: auto;
  padding: 1rem 1.5rem;
}

.masthead hgroup { flex: 1 1 14rem; display: block }
.masthead h1 { font-size: 1.4rem; line-height: 1.2 }
.masthead p { margin: 0; color: var(--muted-foreground) }

.logo {
  display: grid;
  place-items: center;
  width: 2.8rem;
  height: 2.8rem;
  border-radius: 10px;
  background: #b4531a;
  color: #fff;
}

.logo svg { width: 1.6rem; height: 1.6rem }

.example { display: grid }
.example small { color: var(--muted-foreground) }

.workbench {
  display: grid;
  grid-template-columns: minmax(22rem, 35%) minmax(0, 1fr);
  align-items: start;
  gap: 1.5rem;
  max-width: 96rem;
  margin-inline: auto;
  padding: 0 1.5rem 3rem;
}

.results { display: grid; grid-template-columns: minmax(0, 1fr); gap: 1rem }

.sheet, .panel { display: grid; grid-template-columns: minmax(0, 1fr); gap: 1rem }
.panel { padding: 0 }

.sheet {
  padding: 0.5rem 1.25rem 1.25rem;
  border: 1px solid var(--border);
  border-radius: 12px;
  background: var(--sheet);
}

.toolbar { display: flex; flex-wrap: wrap; align-items: center; gap: 0.5rem 1rem }
.caption { flex: 1 1 18rem; max-width: none; margin: 0; color: var(--muted-foreground) }

.with-button { display: flex; align-items: center; justify-content: space-between; gap: 0.5rem }
.with-button button { flex: none }

/* Every character of a value shows, including its spaces. */
.record-value { min-width: 0; white-space: break-spaces; word-break: break-all }

@media (max-width: 66rem) {
  .workbench { grid-template-columns: minmax(0, 1fr) }
}

@media (max-width: 40rem) {
  .masthead, .workbench { padding-inline: 0.75rem }
}
