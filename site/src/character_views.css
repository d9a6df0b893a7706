.preview { position: relative; container-type: inline-size; aspect-ratio: 16 / 9; overflow: hidden; isolation: isolate; border-radius: var(--radius); background: #3a3b3f }
.preview img { display: block; width: 100%; height: 100%; scale: 1.04 }
.tint { position: absolute; inset: 0; background: #3f8fff; mix-blend-mode: soft-light }
.tint.warm { background: #ff8f1f }

.meters { display: grid; grid-template-columns: repeat(3, minmax(0, 1fr)); gap: 0.75rem; margin: 0 }
.meters dt { font-size: 0.75rem; color: var(--muted-foreground) }
.meters dd { margin: 0 }
.meter { display: inline-grid; grid-template-columns: 1.6em minmax(2rem, 5rem); align-items: center; gap: 0.3rem; text-align: start }
.meter b { font-weight: 600; font-variant-numeric: tabular-nums }
.bar { height: 5px; border-radius: 3px; background: var(--border); overflow: hidden }
.bar span { display: block; height: 100%; background: var(--quality) }

.spread { display: grid; grid-template-columns: 1fr auto; align-items: baseline; gap: 0.3rem }
.spread h3 { margin: 0; font-size: 1rem }
.spread > b { font-size: 1.5rem; line-height: 1; font-variant-numeric: tabular-nums }
.spread > :is(.scale, .scale-ends) { grid-column: 1 / -1 }
.scale { position: relative; height: 0.6rem; margin: 0.5rem; border-radius: 1rem; background: var(--quality-scale) }
.scale > span { position: absolute; top: 50%; translate: -50% -50% }
.middle { width: 3px; height: 1.9rem; border-radius: 2px; background: var(--foreground) }
.dot { display: grid; place-items: center; min-width: 1.1rem; height: 1.1rem; padding-inline: 2px; border: 2px solid var(--foreground); border-radius: 1rem; background: var(--card); font-size: 0.65rem; font-weight: 700; line-height: 1 }
.scale-ends { display: flex; justify-content: space-between; color: var(--muted-foreground); font-size: 0.75rem }
