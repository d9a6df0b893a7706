.rating-dialog { width: 34rem }
.score-field { display: grid; gap: 0.3rem; min-width: 0; margin: 0; padding: 0; border: 0 }
.score-field legend { padding: 0; margin-bottom: 0.3rem }
.score-steps { display: grid; grid-template-columns: repeat(11, minmax(0, 1fr)); gap: 3px; padding-bottom: 8px; background: var(--quality-scale) bottom / 100% 4px no-repeat }
.score-steps label { position: relative; display: flex; justify-content: center; align-items: center; gap: 0; height: 2.5rem; border: 1px solid var(--input); border-radius: 6px; font-variant-numeric: tabular-nums }
.score-steps input { position: absolute; inset: 0; width: 100%; height: 100%; margin: 0; opacity: 0; cursor: pointer }
.score-steps label:hover { background: var(--muted) }
.score-steps label:has(:checked) { border-color: var(--primary); background: var(--primary); color: var(--primary-foreground); font-weight: 700 }
.score-steps label:has(:focus-visible) { outline: 2px solid var(--ring); outline-offset: 2px }
footer > .ghost { margin-inline-end: auto }
.score-field :global(.field-error) { color: var(--odd) }
