.chart {
  display: grid;
  grid-template-columns: minmax(0, 1fr) 10% minmax(10rem, 30%);
  grid-template-rows: var(--height);
}

.lines, .stops {
  display: grid;
  grid-auto-rows: minmax(0, 1fr);
  grid-template-columns: minmax(0, 1fr);
  align-items: center;
  margin: 0;
  padding: 0;
  list-style: none;
}

.traffic-web { --wire: var(--web) }
.traffic-mail { --wire: var(--mail) }
.lost { --wire: var(--lost) }
.retired { --wire: var(--muted-foreground) }

.line { display: flex; align-items: center; gap: 0.5rem; margin: 0 }
.line > :global(svg) { flex: none; color: var(--wire) }
.tick { display: grid; flex: none; width: 1.1rem }
.label { overflow: hidden; font-weight: 500; text-overflow: ellipsis; white-space: nowrap }
.lost .label { color: var(--lost) }
.retired .label { color: var(--muted-foreground); text-decoration: line-through }
.line button { flex: none }

.track {
  display: flex;
  flex: 1 0 auto;
  align-items: center;
  justify-content: flex-end;
  gap: 0.8rem;
  min-height: 2px;
  padding-inline: 0.8rem 0.4rem;
  background: linear-gradient(var(--wire), var(--wire)) center / 100% 2px no-repeat;
}

.hop {
  max-width: 7rem;
  overflow: hidden;
  padding: 0.1rem 0.55rem;
  border: 1.5px solid var(--wire);
  border-radius: 1rem;
  background: var(--sheet);
  font-size: 0.8rem;
  text-overflow: ellipsis;
  white-space: nowrap;
}

.wires { width: 100%; height: 100%; overflow: visible }

.wires path {
  fill: none;
  stroke: var(--wire);
  stroke-width: 2;
  vector-effect: non-scaling-stroke;
}

.wires .lost { stroke-dasharray: 6 4 }

.stops li {
  display: flex;
  align-items: center;
  gap: 0.6rem;
  margin: 0;
  padding: 0.5rem 0.7rem;
  border: 1px solid var(--border);
  border-radius: var(--radius);
  background: var(--paper);
}

.stops .own { border-color: var(--tape); background: var(--cardboard) }
.stops .unused { border-style: dashed; background: none; color: var(--muted-foreground) }
.stops :global(svg) { flex: none; width: 1.3rem; height: 1.3rem }
.stops div { display: grid; min-width: 0 }

.stops code {
  display: -webkit-box;
  -webkit-box-orient: vertical;
  -webkit-line-clamp: 2;
  overflow: hidden;
  font-size: 0.75rem;
  line-height: 1.3;
  overflow-wrap: anywhere;
}

.refusals { padding-top: 0.9rem; border-top: 1px solid var(--border); overflow-wrap: anywhere }
.refusals h3 { font: 600 1rem var(--font-sans) }

.refusals dl {
  display: grid;
  grid-template-columns: fit-content(40%) minmax(0, 1fr);
  gap: 0.3rem 1rem;
  margin: 0.5rem 0 0;
}

.refusals dt { color: var(--foreground); font-size: inherit; font-weight: 500 }
.refusals dd { margin: 0; color: var(--muted-foreground) }
.refusals strong { color: var(--caution) }

@media (prefers-reduced-motion: no-preference) {
  .wires path { transition: d 0.5s ease-in-out, stroke 0.5s }
}

/* Where the wires show each line's end, its words are only for screen readers. */
@media (min-width: 40.01rem) {
  .arrival { position: absolute; width: 1px; height: 1px; overflow: hidden; clip-path: inset(50%) }
}

@media (max-width: 40rem) {
  .chart { display: block }
  .wires, .stops { display: none }
  .lines { grid-auto-rows: auto; gap: 0.9rem }
  .line { flex-wrap: wrap; row-gap: 0.25rem }
  .label { flex: 1 1 0 }
  .hop { flex: none }
  .refusals dl { display: block }
  .refusals dt { margin-top: 0.5rem }
  .track { flex: 1 1 100%; gap: 0.4rem; min-width: 0; margin-inline-start: 3.1rem; padding-inline-end: 0 }

  .arrival {
    position: relative;
    overflow: hidden;
    padding: 0.1rem 0.55rem;
    border-radius: 4px;
    background: var(--wire);
    color: var(--sheet);
    font-size: 0.85rem;
    text-overflow: ellipsis;
    white-space: nowrap;
  }
}
