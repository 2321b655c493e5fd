nav {
  position: absolute;
  inset: 1rem 1rem auto auto;
  display: flex;
  gap: 0.4rem;
}

/* The words in the middle of the sky leave no room for a fourth button in the row. */
@media (width >= 960px) and (height >= 500px) {
  .to-shelf { position: absolute; inset: calc(100% + 0.4rem) 0 auto auto; white-space: nowrap; }
}

@media (width < 680px) or (height < 500px) {
  span { display: none; }
  nav { right: 0.5rem; gap: 0.25rem; }
}
