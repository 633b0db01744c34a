/* A phone leaves out the duels won and lost. */
@media (max-width: 44rem) {
  .ratings :global(tr > :is(:nth-child(4), :nth-child(5))) { display: none }
}
