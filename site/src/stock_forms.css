.barrel { display: grid; grid-template-columns: minmax(7rem, 3fr) minmax(3.2rem, 2fr) minmax(5.8rem, 4fr) auto; gap: 0.5rem; align-items: start }
.barrel :global(label) { font-size: 0.8125rem; white-space: nowrap }
.barrel > button { margin-top: 1.6rem }
footer > .ghost { margin-inline-end: auto }
