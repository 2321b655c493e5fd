@import "stet/look";

@palette { color: #343d7c }

:root {
  --font-heading: "Iowan Old Style", "Palatino Linotype", Palatino, Georgia, "Liberation Serif", serif;
  --night: #232a55;
  --on-sky: 0 1px 2px rgb(20 34 90 / 0.55), 0 0 16px rgb(20 34 90 / 0.5);
}

main {
  position: fixed;
  inset: 0;
  overflow: hidden;
  background: linear-gradient(#4a7cc4, #f4e4de 31%, #cfd0e4);
  -webkit-user-select: none;
  user-select: none;
}

canvas {
  position: absolute;
  inset: 0;
  width: 100%;
  height: 100%;
}

/* This keeps the white words at the top readable. It deepens as the view tilts down to the clouds. */
.shade {
  position: absolute;
  inset: 0 0 auto;
  height: min(14rem, 30vh);
  background: linear-gradient(rgb(22 44 116 / 0.85), rgb(22 44 116 / 0.55) 35%, rgb(22 44 116 / 0.14) 72%, transparent);
}

#stage {
  cursor: crosshair;
  touch-action: none;
}

#stage.walking { cursor: grab; }
#stage.walking:active { cursor: grabbing; }

h1 {
  position: absolute;
  inset: 1.1rem auto auto 1.25rem;
  margin: 0;
  color: white;
  font: 400 min(1.2rem, 4.2vw)/1.8rem var(--font-heading);
  text-shadow: 0.3em 0.75em 2px rgb(20 30 80 / 0.3);
  pointer-events: none;
}

.glass {
  border-radius: 1.05rem;
  background: rgb(255 253 251 / 0.88);
  box-shadow: 0 0 0 1px rgb(35 42 85 / 0.07), 0 8px 24px rgb(35 42 85 / 0.18);
  color: var(--night);
}

.on-sky {
  min-height: 2.1rem;
  padding: 0 0.75rem;
  border: 1px solid rgb(255 255 255 / 0.4);
  border-radius: 1.05rem;
  background: rgb(28 40 96 / 0.45);
  color: white;
  font-size: 0.85rem;
}

.on-sky:hover:enabled { background: rgb(28 40 96 / 0.8); }

.toasts { --toasts-inset: auto 1rem 12.5rem auto; }

/* Notices keep off a shadow that's being touched up. The newest is on top, and the
   widget's own height is in a style attribute. */
.touching-up .toasts {
  --toasts-inset: var(--notices-top) 1rem auto auto;
  max-height: var(--notices-height) !important;
  overflow: hidden;
}

/* They let the pen through. */
.drafting :is(.toasts, .toast) { pointer-events: none; }
.drafting .toasts button { pointer-events: auto; }

/* While there are notices, the shelf leaves them a strip at the foot of the window. */
.shelf { --strip: min(10rem, 30dvh); }

.shelf .toasts {
  --toasts-inset: auto 1rem 0.5rem auto;
  max-height: calc(var(--strip) - 1rem) !important;
  overflow: auto;
}
