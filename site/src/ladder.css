ol { display: grid; gap: .5rem; padding: 0; list-style: none }
.duel { display: grid; grid-template-columns: minmax(0, 1fr) 3.5rem minmax(0, 1fr); margin: 0 }
.spot { display: grid; place-content: center; justify-items: center; font-size: 1.3rem; font-weight: 800; line-height: 1; color: var(--muted-foreground) }
.spot small { font-size: .65rem; text-transform: uppercase; color: inherit }
[aria-current] .spot { color: var(--primary-text) }

.contender {
  display: flex; align-items: center; justify-content: space-between; gap: .25rem .75rem; padding: .65rem 1rem;
  border: 1px solid var(--border); border-radius: var(--radius); background: var(--card);
}
.home { flex-direction: row-reverse; text-align: end; --from: -2rem }
.away { --from: 2rem }
[aria-current] .contender { border-color: var(--crew); box-shadow: 0 0 0 1px var(--crew) }
.who { display: grid; min-width: 0; overflow-wrap: anywhere }
.who strong, .who em { font-size: 1.05rem }
small { color: var(--muted-foreground) }
.outcome { display: flex; align-items: baseline; gap: .5rem; flex: none; font-weight: 700 }
.outcome span { display: inline-flex; align-items: center; gap: .2em; align-self: center }
.outcome small { align-self: center }
.won { border-color: var(--crew); background: var(--crew); color: white }
.won small { color: inherit }
.lost { background: var(--muted); color: var(--muted-foreground) }

/* At the reveal, the pairs meet one after another from the top. */
@media (prefers-reduced-motion: no-preference) {
  .contender { animation: meet .35s calc(var(--turn) * 70ms) ease-out backwards }
  @keyframes meet { from { opacity: 0; translate: var(--from) } }
}

@media (max-width: 36rem) {
  .duel { grid-template-columns: minmax(0, 1fr) 2.4rem minmax(0, 1fr) }
  .contender { flex-direction: column; align-items: start; justify-content: start; padding: .5rem .6rem; --from: 0 }
  .home { align-items: end }
  .who strong, .who em { font-size: .95rem }
}
