.desk {
  display: grid;
  grid-template-columns: minmax(0, 1fr);
  gap: 2.5rem;
  align-items: start;
}

.answer {
  display: grid;
  grid-template-columns: minmax(0, 1fr);
  gap: 2.25rem;
}

@media screen and (min-width: 64rem) {
  .desk { grid-template-columns: 18.5rem minmax(0, 1fr) }
}

/* In a short window, a request that stayed in place would have its last fields out of reach. */
@media screen and (min-width: 64rem) and (min-height: 44rem) {
  .request { position: sticky; top: 5rem }

  /* So would one with many countries, as when one is excepted from the world. */
  .request:has(:global(.chip):nth-child(12)) { position: static }
}

@media print {
  .request { display: none }
}
