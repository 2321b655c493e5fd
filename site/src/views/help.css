.help { width: min(48rem, 100% - 2rem); max-width: none; }

header { display: flex; align-items: center; justify-content: space-between; margin-bottom: 1rem; }
h2 { margin: 0; font: italic 400 1.6rem var(--font-heading); }
p { margin: 0; }
.columns { --gap: 2.5rem; --column-width: 16rem; }
.stack { --gap: 0.9rem; }
