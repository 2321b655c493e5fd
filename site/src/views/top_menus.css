nav {
  position: absolute;
  inset: 1rem 1rem auto auto;
  display: flex;
  gap: 0.4rem;
}

@media (width < 600px) or (height < 500px) {
  span { display: none; }
}
