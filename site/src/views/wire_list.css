ul {
  position: absolute;
  inset: auto auto 0 0;
  display: flex;
  flex-direction: column;
  gap: 0.4rem;
  max-height: calc(100% - 5rem);
  margin: 0;
  padding: 1rem;
  overflow: auto;
  list-style: none;
  scrollbar-width: thin;
}

ul:empty { display: none; }
li { display: flex; flex: none; margin: 0; }

.tile {
  position: relative;
  flex-direction: column;
  gap: 0;
  width: 3.9rem;
  height: 3.5rem;
  padding: 0.25rem 0;
  border: 0;
  box-shadow: 0 2px 8px rgb(35 42 85 / 0.2);
}

.tile svg { flex: 1; width: 100%; height: auto; min-height: 0; }
.thumbnail { flex: none; width: 1em; height: 1em; overflow: visible; }
circle { fill: white; stroke: var(--night); stroke-width: 2; vector-effect: non-scaling-stroke; }
.tile circle { stroke: #0a58e0; }
.number { position: absolute; inset: 0.3rem auto auto 0.45rem; font-size: 0.62rem; line-height: 1; }
.loose { color: #0a58e0; font-size: 0.62rem; line-height: 1.2; }
small { color: #b0136d; font-size: 0.62rem; line-height: 1.2; white-space: nowrap; }

@media (width < 680px) {
  ul { bottom: 4.5rem; flex-direction: row; max-width: calc(100% - 6.5rem); padding: 0.5rem; }
}
