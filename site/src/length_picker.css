.lengths { display: grid; grid-template-columns: repeat(auto-fill, minmax(4.3rem, 1fr)); gap: 0.4rem }
label { position: relative; display: flex; flex-direction: column; align-items: center; gap: 0.1rem; padding: 0.5rem 0.2rem; border: 1px solid var(--border); border-radius: var(--radius); white-space: nowrap }
input { position: absolute; inset: 0; width: 100%; height: 100%; margin: 0; opacity: 0; cursor: pointer }
label:hover { border-color: var(--input) }
label:has(:checked) { border-color: var(--primary); box-shadow: inset 0 0 0 1px var(--primary); background: color-mix(in oklab, var(--primary) 12%, transparent) }
label:has(:focus-visible) { outline: 2px solid var(--ring); outline-offset: 2px }
label.own { --primary: var(--favorite); color: inherit }
.own input { cursor: default }
.angle, .taken { font-size: 0.8125rem; color: var(--muted-foreground) }
small { font-size: 0.75rem; text-transform: capitalize }
