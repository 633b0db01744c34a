.champions { display: grid; justify-items: center; gap: .4rem; padding: 1.5rem 1rem; border-radius: calc(var(--radius) * 2); background: var(--secondary); text-align: center }
.champions.dark { background: var(--asphalt); color: var(--chalk) }
.champions > :global(svg) { width: 2.5rem; height: 2.5rem; color: var(--flare) }
p, li { margin: 0 }
ul {
  display: flex; flex-wrap: wrap; justify-content: center; gap: .5rem 2rem; margin: 0; padding: 0; list-style: none;
  font-family: var(--font-heading); font-size: min(1.7rem, 7vw); text-transform: uppercase; overflow-wrap: anywhere;
}
