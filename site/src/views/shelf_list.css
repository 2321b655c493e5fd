/* It hangs from the top, so that nothing jumps when a notice comes or goes. */
.shelf { --gap-above: 6dvh; width: min(44rem, 100% - 2rem); max-width: none; max-height: calc(100dvh - 2 * var(--gap-above)); margin-top: var(--gap-above); }
.shelf:has(:global(.toast)) { max-height: calc(100dvh - var(--gap-above) - var(--strip)); }

header { display: flex; align-items: center; justify-content: space-between; margin-bottom: 0.5rem; }
h2 { margin: 0; font: italic 400 1.6rem var(--font-heading); }
p { margin: 0.5rem 0 0; }

ul {
  display: grid;
  grid-template-columns: repeat(auto-fill, minmax(7rem, 1fr));
  gap: 1rem 0.75rem;
  margin: 1.25rem 0 0;
  padding: 0;
  list-style: none;
}

ul:empty { display: none; }
li { display: flex; flex-direction: column; gap: 0.2rem; margin: 0; }

.entry {
  display: flex;
  flex: 1;
  flex-direction: column;
  align-items: center;
  justify-content: center;
  gap: 0.4rem;
  height: auto;
  margin: 0;
  padding: 0.4rem;
  border-radius: 0.75rem;
  text-align: center;
}

p.entry { border: 1px dashed rgb(35 42 85 / 0.3); color: var(--muted-foreground); font-size: 0.85rem; }

.entry .picture {
  box-sizing: border-box;
  width: 100%;
  height: 6rem;
  padding: 0.6rem;
  overflow: visible;
  border-radius: 0.45rem;
  background: linear-gradient(#d5e3f7, #f8efea);
}
