.saved-sets { grid-template-columns: repeat(auto-fill, minmax(min(100%, 26rem), 1fr)) }
.strip { --radius: 4px; display: grid; grid-template-columns: repeat(auto-fill, minmax(5rem, 1fr)); gap: 4px }
.saved-sets .row { margin-top: auto }
.changes { --gap: 0.6rem; justify-items: start; align-items: start; border-color: var(--favorite) }
.changes ul { margin: 0; padding: 0; list-style: none }
