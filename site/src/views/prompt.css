/* The words lie on the sky, and a wire can be drawn straight through them. */
.prompt {
  position: absolute;
  inset: 0.9rem 17rem auto;
  text-align: center;
  color: white;
  pointer-events: none;
}

[role="status"] { text-shadow: var(--on-sky); }

h2 { margin: 0; font: italic 400 1.75rem/1.2 var(--font-heading); }
p { margin: 0.2rem 0 0; font-size: 0.95rem; text-wrap: balance; }

button { margin: 0.5rem 0.25rem 0; pointer-events: auto; }

@media (width < 960px) {
  .prompt { inset: 3.9rem 1rem auto; }
  h2 { font-size: 1.35rem; }
  p { font-size: 0.85rem; }
}
