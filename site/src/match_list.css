.matches {
  display: grid; grid-template-columns: repeat(auto-fill, minmax(min(100%, 18rem), 1fr));
  gap: .75rem; margin-bottom: 0; padding: 0; list-style: none;
}
.match { display: grid; gap: .5rem; height: 100%; padding: .9rem 1rem; color: inherit; text-decoration: none }
.match:hover { border-color: var(--ring) }
.about { display: flex; align-items: center; justify-content: space-between; gap: .5rem; font-size: .85em; color: var(--muted-foreground) }
.about > span { display: inline-flex; align-items: center; gap: .3em }
.side { display: flex; align-items: center; gap: .6rem; font-size: 1.05rem }
.side strong { flex: 1; min-width: 0; overflow-wrap: anywhere }
.score { font-size: 1.35rem; font-weight: 800; line-height: 1; font-variant-numeric: tabular-nums }
.beaten, .beaten strong { color: var(--muted-foreground); font-weight: 500 }
.seal { display: inline-flex; align-items: center; gap: .3em; color: var(--muted-foreground) }
