/* On a phone, the buttons go under the name. */
@media (max-width: 44rem) {
  .person { flex-basis: 80% }
}
