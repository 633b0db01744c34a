.desk { border-color: var(--ring); background: color-mix(in srgb, var(--selected) 45%, var(--card)) }
.grow { flex: 1 1 9rem }
.choices { display: grid; grid-template-columns: repeat(2, minmax(0, 1fr)); gap: .75rem }
.choice { display: grid; grid-template-rows: 1fr auto; gap: .6rem }
.choice button { justify-self: center }
.big { width: 100%; min-height: 4.5rem; font-size: clamp(.95rem, 3vw, 1.2rem); font-weight: 700 }
.winner { height: auto; padding: .6rem .5rem; line-height: 1.2; white-space: normal; overflow-wrap: anywhere; border-color: var(--crew); background: var(--crew); color: white }
.winner:hover { filter: brightness(1.1) }
.vacant {
  display: grid; place-items: center; align-self: start; min-height: 4.5rem; padding: .5rem;
  border: 1px dashed var(--input); border-radius: var(--radius); color: var(--muted-foreground); text-align: center;
}
