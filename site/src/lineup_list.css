ol { width: 100%; margin: 0; padding: 0; list-style: none }
li { display: flex; align-items: center; gap: .6rem; min-height: 2.6rem; margin: 0; border-top: 1px solid var(--border) }
.name { flex: 1; min-width: 0; overflow-wrap: anywhere }
.absent .name { color: var(--muted-foreground); text-decoration: line-through }
.card { align-content: start }
.place {
  display: inline-grid; place-items: center; flex: none; width: 1.75rem; height: 1.75rem; border-radius: 50%;
  background: var(--foreground); color: var(--background); font-size: .8rem; font-weight: 700;
}
.reserve { border: 1px dashed var(--input); background: none; color: var(--muted-foreground); font-size: .7rem }
.rating { min-width: 2.4em; text-align: end }
