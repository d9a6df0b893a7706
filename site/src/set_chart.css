figure { container-type: inline-size; break-inside: avoid }
.panels { --label-width: 4.6rem; display: grid; gap: 1.5rem 2.5rem; padding-inline: var(--label-width) 0.75rem }
h3 { margin: 0 0 0.5rem; font-size: 0.9375rem; text-align: center }
.plot { position: relative; direction: ltr }
.guides > span { position: absolute; inset-block: 0 }
.band { background: color-mix(in oklab, var(--favorite) 12%, transparent) }
.line { width: 2px; translate: -50%; background: var(--favorite) }

.plot-row { position: relative; height: 2.25rem; background: linear-gradient(var(--border), var(--border)) center / 100% 1px no-repeat }
.plot-row > * { position: absolute; top: 50%; translate: 0 -50% }
.length { right: calc(100% + 1.1rem); font-weight: 500; white-space: nowrap; font-variant-numeric: tabular-nums }
.no-match { padding-right: 0.4rem; background: var(--card); color: var(--muted-foreground); font-size: 0.75rem }
.odd-row .length { color: var(--odd); font-weight: 700 }

:is(.dot, i).favorite { --mark: var(--favorite); --ink: light-dark(#fff, #111) }
.close { --mark: var(--primary); --ink: var(--primary-foreground) }
.fair { --mark: light-dark(#63636d, #a1a1aa); --ink: light-dark(#fff, #111) }
.odd { --mark: var(--odd); --ink: light-dark(#fff, #111) }
.stem { height: 3px; background: var(--mark) }
.dot { display: grid; place-items: center; width: 1.65rem; height: 1.65rem; translate: -50% -50%; border-radius: 50%; background: var(--mark); color: var(--ink); font-size: 0.72rem; font-weight: 700 }

/* An odd one differs in shape too, for those who can't tell it by its color. */
.dot.odd, i.odd { border-radius: 3px }
.dot.odd { box-shadow: 0 0 0 4px color-mix(in oklab, var(--odd) 25%, transparent) }

.axis { display: flex; justify-content: space-between; direction: ltr; padding-top: 0.55rem; background: var(--quality-scale) top / 100% 4px no-repeat; color: var(--muted-foreground); font-size: 0.75rem }
figcaption { display: flex; flex-wrap: wrap; justify-content: center; gap: 0.25rem 1.25rem; margin-top: 1rem }
figcaption span { display: flex; align-items: center; gap: 0.4rem }
i { width: 0.7rem; height: 0.7rem; border-radius: 50%; background: var(--mark) }

/* Side by side, the panels share one column of labels. */
@container (min-width: 38rem) {
  .panels { grid-template-columns: repeat(3, minmax(0, 1fr)) }
  .panel + .panel .length { display: none }
}
