.picker select { width: auto; max-width: 100% }
.form { display: inline-flex; gap: .2rem }
abbr {
  display: grid; place-items: center; width: 1.4rem; height: 1.4rem; border-radius: 4px;
  background: var(--secondary); font-size: .7rem; font-weight: 700; text-decoration: none;
}
.outcome-won { background: var(--success-soft); color: var(--success) }
.outcome-lost { background: var(--destructive-soft); color: var(--destructive) }

/* A phone leaves out Won, Drawn, Lost and Last five. A column's header takes no class, so these go
   by their positions in `columns`. */
@media (max-width: 44rem) {
  .standings :global(tr > :is(:nth-child(n + 4):nth-child(-n + 6), :nth-child(9))) { display: none }
}

/* To leave room for whole words, the arrows go above their headings, and then the crests go. */
@media (max-width: 28rem) {
  .standings :global(th button) { flex-direction: column-reverse; gap: 0; height: auto; padding-bottom: .3rem }
}
@media (width < 22.5rem) {
  .standings :global(.crest) { display: none }
}
