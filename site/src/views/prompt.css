/* The words lie on the sky, and a wire can be drawn straight through them. */
.prompt {
  position: absolute;
  inset: 0.9rem 17rem auto;
  text-align: center;
  color: white;
  pointer-events: none;
}

[role="status"] { text-shadow: var(--on-sky); }

h2 { margin: 0; font: italic 400 1.75rem/1.2 var(--font-heading); }
p { margin: 0.2rem 0 0; font-size: 0.95rem; text-wrap: balance; }

button { margin: 0.5rem 0.25rem 0; pointer-events: auto; }

/* A ring's buttons run on, since a third row would cover the drawing on a small phone. */
.same-row { display: inline; }

ol { display: flex; justify-content: center; gap: 0.2rem; margin: 0.6rem 0 0; padding: 0; }

li {
  margin: 0;
  padding: 0.2rem 0.75rem;
  border-radius: 1rem;
  font-size: 0.85rem;
  list-style-position: inside;
  white-space: nowrap;
  transition: background 0.3s, color 0.3s;
}

.playing { background: white; color: var(--night); text-shadow: none; }

@media (width < 960px) {
  .prompt { inset: 3.9rem 1rem auto; }
  h2 { font-size: 1.35rem; }
  p { font-size: 0.85rem; }
  li { padding-inline: 0.45rem; font-size: 0.75rem; }
}

/* A phone on its side has little sky, so the words go between the title and the menus. */
@media (height < 500px) and (width >= 600px) {
  .prompt { inset: 0.5rem 12.5rem auto; }
  h2 { font-size: 1.1rem; }
  p { display: none; }
  .prompt button { padding-inline: 0.5rem; }
}
