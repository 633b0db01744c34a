.phone-crest { display: none }

/* A phone leaves out Crew, Won and Lost, by their positions in `columns`, and shows the crew's
   crest beside the name. */
@media (max-width: 44rem) {
  .ratings :global(tr > :nth-child(n + 3):nth-child(-n + 5)) { display: none }
  .phone-crest { display: flex }
}
