.toolbar {
  position: absolute;
  inset: auto auto 1rem 50%;
  translate: -50%;
  display: flex;
  align-items: center;
  gap: 0.15rem;
  padding: 0.35rem;
}

hr {
  height: 2rem;
  margin: 0 0.25rem;
  border: 0;
  border-left: 1px solid rgb(35 42 85 / 0.16);
}

.toolbar > :global(button) {
  flex-direction: column;
  gap: 0.15rem;
  min-width: 3.6rem;
  height: 3.1rem;
  padding: 0 0.35rem;
  border: 0;
  border-radius: 0.75rem;
  background: none;
  box-shadow: none;
  color: inherit;
  font-size: 0.72rem;
  line-height: 1.1;
  white-space: nowrap;
}

.toolbar > :global(button:hover:enabled) { background: rgb(35 42 85 / 0.08); }
.toolbar > :global(button[aria-pressed="true"]:enabled) { background: var(--night); color: white; }
.toolbar > :global(button:disabled) { opacity: 0.35; }
.toolbar > :global(button svg) { width: 1.2rem; height: 1.2rem; }

.swatch {
  flex: none;
  width: 1.2rem;
  height: 1.2rem;
  border-radius: 50%;
  background-image: radial-gradient(circle at 35% 30%, rgb(255 255 255 / 0.65), transparent 45%, rgb(0 0 0 / 0.3));
}

@media (width < 500px) {
  .toolbar { inset: auto 0.5rem 0.6rem; translate: none; gap: 0; }
  .toolbar > :global(button) { flex: auto; min-width: 0; padding: 0; font-size: 0.68rem; }
  hr { margin: 0 0.1rem; }
}
