.end-tag {
  position: fixed;
  width: 1.1rem;
  height: 1.1rem;
  translate: -50% -50%;
  border: 2.5px solid var(--night);
  border-radius: 50%;
  box-shadow: 0 0 0 1.5px white;
  pointer-events: none;
}

/* The start's words go below it and the end's above, since a ring's two ends are side by side. */
.end-tag > span {
  position: absolute;
  inset: auto auto 1.2rem 50%;
  translate: -50%;
  padding: 0 0.55rem;
  border-radius: 1rem;
  background: var(--night);
  color: white;
  font: 600 13px/22px system-ui, sans-serif;
  white-space: nowrap;
}

.is-start > span { inset: 1.2rem auto auto 50%; }
