/* On a phone, the buttons take the place of the duels won and lost. */
@media (max-width: 44rem) {
  .roster :global(table:has(td button) tr > :is(:nth-child(3), :nth-child(4))) { display: none }
}
