.agenda { display: grid; gap: .75rem; margin-bottom: 2rem }
.duties { display: grid; gap: .5rem; margin: 0; padding: 0; list-style: none }
.duties li {
  display: flex; flex-wrap: wrap; align-items: center; gap: .5rem 1rem; margin: 0; padding: .8rem 1rem;
  border-radius: var(--radius); background: var(--selected);
}
.duties li > div { display: grid; flex: 1 1 12rem }
.duties :global(svg) { width: 1.5rem; height: 1.5rem; color: var(--primary-text) }
.columns { gap: 2rem 2.5rem }
.groups { --gap: 2rem; align-content: start }
.groups > section { display: grid; gap: .25rem }
section > header { display: flex; align-items: baseline; justify-content: space-between; gap: 1rem }
.leaders li { align-items: center }
.rank { min-width: 1rem; font-weight: 700; color: var(--muted-foreground) }
div.empty { gap: .75rem; border: 2px dashed var(--border); border-radius: var(--radius) }
#leaders-of { margin: 0 }
