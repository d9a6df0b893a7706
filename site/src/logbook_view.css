li { flex-wrap: wrap; align-items: start }
li > div { flex: 1 1 12rem }
li > div > b { font-weight: 600 }
.retired { color: var(--muted-foreground) }
.retired .scores b { text-decoration: line-through }
.scores { display: flex; flex: none; gap: 1rem; font-size: 0.875rem }
.scores b { display: inline-block; min-width: 1.3em; font-variant-numeric: tabular-nums }
.service-mark { display: grid; place-items: center; width: 2rem; height: 2rem; border-radius: 50%; background: var(--foreground); color: var(--background) }
