.absence { display: block; overflow-wrap: anywhere }
@media screen { .print-only { display: none } }
.verdict { --gap: 0.5rem }
.verdict:empty { display: none }
.picks { grid-template-columns: repeat(auto-fill, minmax(min(100%, 9.2rem), 1fr)) }
.picks > .favorite { border-color: var(--favorite); box-shadow: 0 0 0 1px var(--favorite) }
.picks > .odd { border-color: var(--odd); box-shadow: 0 0 0 1px var(--odd) }
h3 { display: flex; justify-content: space-between; align-items: baseline; margin: 0; font-size: 1.125rem }
h3 small { font-weight: 400 }
.no-preview { display: grid; place-items: center; aspect-ratio: 16 / 9; padding: 0.4rem; text-align: center; border: 1px dashed var(--input); border-radius: var(--radius); color: var(--muted-foreground) }
.fit { display: grid; justify-items: start; gap: 0.25rem }
.favorite-badge { background: color-mix(in oklab, var(--favorite) 22%, transparent); color: var(--foreground) }
details { margin-top: auto; padding: 0; border: 0; border-top: 1px solid var(--border); font-size: 0.8125rem }
summary { min-height: 0; padding: 0.5rem 0 0; font-weight: 400 }
ol { display: grid; gap: 0.4rem; margin: 0.4rem 0 0; padding: 0; list-style: none }
@media print { details { display: none } }
