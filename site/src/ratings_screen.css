.phone-crest { display: none }

/* A phone has just the rank, the name with its crew's crest, and the rating. */
@media (max-width: 44rem) {
  .ratings :global(tr > :nth-child(n + 3):nth-child(-n + 5)) { display: none }
  .phone-crest { display: flex }
}
