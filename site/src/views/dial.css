figure {
  position: absolute;
  inset: auto 1rem 1rem auto;
  margin: 0;
  padding: 0.25rem 0.25rem 0.4rem;
  font-size: 0.72rem;
  text-align: center;
}

svg { display: block; width: 8rem; cursor: grab; touch-action: none; }

.ring { fill: none; stroke: rgb(255 255 255 / 0.35); }
.shadow { stroke: rgb(35 42 85 / 0.5); stroke-width: 3.5; stroke-linecap: round; }
.sketcher { fill: var(--night); }
.glow { fill: rgb(255 232 150 / 0.5); }
.sun { fill: #ffc933; stroke: white; stroke-width: 1.5; }

@media (width < 960px) {
  svg { width: 5.2rem; }
}

@media (width < 680px) {
  figure { inset: auto 0.5rem 5rem auto; }
}
