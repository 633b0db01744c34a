.scoreboard {
  display: grid; grid-template-columns: minmax(0, 1fr) auto minmax(0, 1fr); align-items: center; gap: 1.5rem .75rem;
  padding: clamp(1.25rem, 4vw, 2.25rem) clamp(.75rem, 3vw, 2rem) 1rem;
  border-radius: calc(var(--radius) * 2); color: var(--chalk); text-align: center;
  background:
    linear-gradient(105deg, color-mix(in srgb, var(--home) 55%, transparent), transparent 42% 58%, color-mix(in srgb, var(--away) 55%, transparent)),
    var(--asphalt);
}
.crew { align-self: start; font-family: var(--font-heading); font-size: clamp(1rem, 2.6vw, 1.7rem); line-height: 1.1; text-transform: uppercase; overflow-wrap: anywhere }
.crew :global(.crew-link) { flex-direction: column; font-weight: 800 }
.crew :global(.crest) { font-size: 1.1em }
.middle { display: grid; justify-items: center; gap: .5rem }
.score { font-size: clamp(2rem, 7vw, 4.25rem); font-weight: 800; line-height: 1; white-space: nowrap; font-variant-numeric: tabular-nums }
.verdict { grid-column: 1 / -1; max-width: none; margin: -.5rem 0; font-size: 1.1rem; font-weight: 600 }
.facts {
  grid-column: 1 / -1; display: flex; flex-wrap: wrap; justify-content: center; gap: .35rem 1.5rem;
  margin: 0; padding: .9rem 0 0; border-top: 1px solid #fff2; list-style: none; font-size: .9em;
}
.facts li { display: flex; align-items: center; gap: .4em; margin: 0 }
.facts a { color: inherit }

/* On a narrow phone, the score goes below the names so that their words fit. */
@media (max-width: 24rem) {
  .scoreboard { grid-template-columns: repeat(2, minmax(0, 1fr)); grid-auto-flow: dense }
  .middle { grid-column: 1 / -1 }
}
