.welcome { display: flex; flex-wrap: wrap; align-content: center; align-items: center; gap: 2.5rem 4rem; min-height: 100dvh; padding: 2rem max(1rem, (100% - 66rem) / 2); background: radial-gradient(70rem 40rem at 15% 0, #12343d, #101214 70%); color: var(--foreground) }
.welcome > .stack { flex: 1 1 26rem }
.name { display: flex; align-items: center; gap: 0.5rem; font-size: 1.125rem; font-weight: 600; color: #f6c453 }
h1 { font-size: clamp(2rem, 5vw, 3.25rem); line-height: 1.05 }
.muted { font-size: 1.0625rem }
.frames { display: grid; grid-template-columns: repeat(3, 1fr); gap: 0.6rem; margin-top: 0.75rem }
.odd figcaption { color: #ff6b6b }
