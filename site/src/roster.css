/* On a phone, the buttons take the place of the duels won and lost, which go by their positions in
   `columns`. */
@media (max-width: 44rem) {
  .roster :global(table:has(td button) tr > :is(:nth-child(3), :nth-child(4))) { display: none }
}
