.duties { display: grid; gap: .5rem; padding: 0; list-style: none }
.duties li {
  display: flex; flex-wrap: wrap; align-items: center; gap: .5rem 1rem; margin: 0; padding: .8rem 1rem;
  border-inline-start: 4px solid var(--primary); border-radius: var(--radius); background: var(--selected);
}
.duties li > div { display: grid; flex: 1 1 12rem }
.duties :global(svg) { width: 1.5rem; height: 1.5rem; color: var(--primary-text) }
.groups { --gap: 2rem; align-content: start }
.groups > section { display: grid; gap: .75rem }
section > header { display: flex; align-items: baseline; justify-content: space-between; gap: 1rem }
.rank { min-width: 1rem; font-weight: 700; color: var(--muted-foreground) }
