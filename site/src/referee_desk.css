.desk { border-color: var(--ring); background: color-mix(in srgb, var(--selected) 45%, var(--card)) }
.grow { flex: 1 1 9rem }
.choices { display: grid; grid-template-columns: repeat(2, minmax(0, 1fr)); gap: .75rem }
.choice { display: grid; grid-template-rows: 1fr auto; gap: .35rem }
.choice button { width: 100%; height: auto; white-space: normal; overflow-wrap: anywhere }
.big { width: 100%; min-height: 4.5rem; font-size: 1.15rem; font-weight: 700 }
.winner { border-color: var(--crew); background: var(--crew); color: white }
.winner:hover { filter: brightness(1.1) }
.vacant {
  display: grid; place-items: center; align-self: start; min-height: 4.5rem; padding: .5rem;
  border: 1px dashed var(--input); border-radius: var(--radius); color: var(--muted-foreground); text-align: center;
}
