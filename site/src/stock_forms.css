.barrel { display: grid; grid-template-columns: minmax(7.5rem, 3fr) minmax(3.2rem, 2fr) minmax(6rem, 4fr) auto; gap: 0.5rem; align-items: start }
.barrel > button { margin-top: 1.6rem }
footer > .ghost { margin-inline-end: auto }
