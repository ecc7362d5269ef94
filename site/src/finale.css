.finale {
  z-index: 1;
  grid-area: 1 / 1;
  place-self: end center;
  display: grid;
  justify-items: center;
  gap: 0.6rem;
  margin: 1.25rem;
  padding: 1rem 1.75rem;
  border-radius: 12px;
  background: rgb(10 16 32 / 0.8);
  text-align: center;
}

h2 { font-size: 1.7rem }

/* On a small screen it would hide the bridge, so it goes underneath. */
@media (max-width: 40rem), (max-height: 30rem) {
  .finale { grid-area: 2 / 1; justify-self: stretch; margin: 0; padding-inline: 0.9rem; border-radius: 0 }
}
