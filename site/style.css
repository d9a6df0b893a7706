@import "stet/look";

/* The teal of a lens's coating. The build works out the page's other colors from it. */
@palette { color: #0e7490; gray: neutral }

:root { --radius: 8px; --favorite: light-dark(#b7791f, #f6c453); --odd: light-dark(#d0262c, #ff6b6b) }

/* Each quality keeps its color on every screen. */
.warmth { --quality: #e08a2e; --quality-scale: linear-gradient(90deg, #6aa6ee, #dcd8d2, #f09a3a) }
.contrast { --quality: light-dark(#52525b, #b4b4bd); --quality-scale: linear-gradient(90deg, #c9c9cf, light-dark(#27272a, #52525b)) }
.softness { --quality: #9a7bd8; --quality-scale: linear-gradient(90deg, #6d4bc4, #e6dcf8) }

.shell > header.dark { background: #101214; color: var(--foreground) }
.brand svg { color: var(--favorite) }
h1, h2, hgroup p { overflow-wrap: anywhere }
.note { margin-top: 0.25rem; white-space: pre-line; overflow-wrap: anywhere }

.character-card { display: grid; grid-template-columns: repeat(auto-fit, minmax(min(100%, 20rem), 1fr)); align-items: center; gap: 2rem }
figure { margin: 0 }
figcaption { margin-top: 0.5rem; font-size: 0.8125rem; color: var(--muted-foreground) }

.lens-cards { display: grid; grid-template-columns: repeat(auto-fill, minmax(min(100%, 15.5rem), 1fr)); gap: 0.875rem; padding: 0; list-style: none }
.lens-cards > .card { position: relative; display: flex; flex-direction: column; gap: 0.6rem; margin: 0; padding: 0.65rem; overflow-wrap: anywhere; break-inside: avoid }
.lens-cards small { display: block; color: var(--muted-foreground) }
.lens-cards > .card:has(.card-link):hover { border-color: var(--primary); box-shadow: 0 0 0 1px var(--primary) }
.card-link { color: inherit; font-weight: 600; text-decoration: none }
.card-link::after { content: ""; position: absolute; inset: 0 }
.held-lenses { display: grid; gap: 0.4rem; margin: 0; padding: 0; list-style: none; overflow-wrap: anywhere }
td .held-lenses { padding-block: 0.4rem }
.alert { max-width: none }
.form-error { white-space: pre-line; overflow-wrap: anywhere }
.stats { margin-bottom: 2rem }
.wide-dialog { width: 40rem }
main > input[type=search] { width: min(100%, 24rem) }
.inline-field { display: flex; align-items: center; gap: 0.5rem; white-space: nowrap; font-weight: 400 }

@media print {
  .screen-only { display: none }
  main { print-color-adjust: exact }
}

/* Signing in */
.sign-in { width: 100%; max-width: 24rem; margin-inline: auto }
.signed-out { visibility: hidden }
.sign-in-again { width: 26rem; border: 0; background: none; box-shadow: none }
.sign-in-again[open] { display: grid; gap: 1rem }
.sign-in-again > .row { order: -1 }
.sign-in-again::backdrop { background: var(--background) }
fieldset[name=code] { display: contents }
