.envelope {
  position: relative; display: grid; justify-items: center; align-content: start; gap: .25rem;
  min-height: 15rem; padding: 3.25rem 1.25rem 1.25rem; overflow: hidden;
  border: 2px dashed var(--border); border-radius: var(--radius); text-align: center;
}
.sealed { border: 1px solid var(--border); background: color-mix(in srgb, var(--crew) 6%, var(--card)) }

/* The flap, which the wax holds down. */
.sealed::before {
  content: ""; position: absolute; inset: 0 0 auto; height: 5.5rem;
  background: color-mix(in srgb, var(--crew) 20%, var(--card)); clip-path: polygon(0 0, 100% 0, 50% 100%);
}
h2 { margin-top: .6rem }
.wax {
  position: relative; display: grid; place-items: center; width: 3.5rem; height: 3.5rem;
  border-radius: 50%; background: var(--secondary); color: var(--muted-foreground); font-size: 1.3rem;
}
.sealed .wax { background: var(--crew); color: white; box-shadow: inset 0 0 0 4px #0003, 0 2px 6px #0004 }
small { display: block; color: var(--muted-foreground) }
.contents { display: grid; justify-items: center; gap: .5rem; width: 100%; margin-top: .5rem; text-align: start }
.footnote { max-width: none; text-align: center }
.due { border-color: var(--ring) }
.button { margin-top: .5rem }

/* On a phone the envelopes are stacked, and the one that needs the viewer comes first. */
@media (max-width: 40rem) {
  .due { order: -1 }
}
