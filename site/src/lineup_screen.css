.pick { display: flex; align-items: center; gap: .75rem; flex: 1; min-width: 0; min-height: 2.25rem }
.who { display: grid; flex: 1; min-width: 0; overflow-wrap: anywhere }
.picked :global(li:has(.reserve)) { border-style: dashed; background: var(--muted) }
.picked :global(li:has(small.danger)) { border-color: var(--destructive); background: var(--destructive-soft) }
.seal-bar { display: flex; flex-wrap: wrap; align-items: center; justify-content: end; gap: .75rem; margin-top: 1rem }
.alert, .hint { max-width: none }
.seal-bar > div { flex: 1 1 16rem }
.aside { --gap: 2rem; align-content: start }
.aside > section { display: grid; padding-top: 1rem; border-top: 2px solid var(--foreground) }
#last-lineup > div { flex: 1 1 16rem; min-width: 0 }
#last-lineup p, .source { max-width: none; margin: 0; overflow-wrap: anywhere }
#rivals .source { margin-bottom: .5rem }
#rivals li { align-items: center; min-height: 2.6rem; padding-block: .25rem }
#rivals .number { min-width: 2.4em; text-align: end }
