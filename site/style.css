@import "stet/look";

@palette { color: #d9a441; gray: warm }

:root {
  --font-heading: "Iowan Old Style", "Palatino Linotype", Palatino, Georgia, "Liberation Serif", serif;
  --cream: #fbeed6;
  --brass: #e8b64f;
  --paper: #f7edd8;
  --ink: #38261a;
  --move-time: 0.55s;
}

body { background: radial-gradient(ellipse at 28% 55%, #3a2113, #190f0a 70%) fixed #190f0a; }

h2, h3 { font-family: var(--font-heading); }

.bakery { min-height: 100dvh; background: none; }
.bakery > :is(header, main) { max-width: 108rem; margin-inline: auto; padding-inline: clamp(0.75rem, 2vw, 1.75rem); }
.bakery > main { padding-bottom: 1.5rem; }

.top-bar { display: flex; align-items: center; gap: 0.25rem; min-height: 3.25rem; }
.top-bar h1 { margin: 0 auto 0 0; font-size: clamp(1.05rem, 4.4vw, 1.5rem); color: var(--brass); }
.top-bar p { flex: 1; margin: 0 1rem; font: italic 1rem var(--font-heading); color: #bfa988; }
.top-bar button { color: var(--cream); }
.top-bar button:not(:hover) { background: none; }

.unreadable, .no-such-oven { margin: 0 0 0.75rem; }

.story {
  display: flex;
  flex-wrap: wrap;
  align-items: baseline;
  gap: 0.1rem 1rem;
  margin-bottom: 0.9rem;
  padding-top: 0.6rem;
  border-top: 1px solid #fbeed622;
}

.story h2 { margin: 0; font-size: 1.35rem; outline: none; color: var(--cream); }
.story p { margin: 0; color: #d3bf9f; }

.study {
  display: grid;
  grid-template-columns: minmax(0, 1.38fr) minmax(15rem, 0.6fr) minmax(25rem, 1fr);
  gap: 1.25rem;
}

/* The oven grows with the window's height, as far as leaves its buttons in view. */
.delivery {
  display: grid;
  grid-template-columns: minmax(22rem, max(34rem, (100dvh - 14rem) * 1.27)) minmax(23rem, 32rem);
  justify-content: center;
  gap: 2rem;
}

.paper { border-radius: 4px; background: var(--paper); color: var(--ink); box-shadow: 0 8px 24px #0008; }

.paper button:not(.plain, .primary) { border: 1px solid #38261a44; background: #fff9ec; color: var(--ink); }
.paper button:not(.plain, .primary):hover:enabled { border-color: var(--ink); }

/* In their usual corner, toasts would cover the buttons that raise them. */
.toasts { --toasts-inset: 2.75rem 1rem auto auto; }

/* The panels are sized by the browser's font, so the limits here and in their own styles are too.
   A max-width includes its limit, so "under 20em" is written as 19.95em, a pixel or so less. */
@media (max-width: 68.75em) {
  .top-bar p { display: none; }
  .study { grid-template-columns: minmax(0, 1fr) 16rem; }
  .study > :last-child { grid-column: 1 / -1; }
}

@media (max-width: 51.25em) {
  .delivery { grid-template-columns: minmax(0, 1fr); gap: 1rem; }
}

@media (max-width: 42.5em) {
  .study { grid-template-columns: minmax(0, 1fr); gap: 1rem; }
  .story { margin-bottom: 0.4rem; font-size: 0.9rem; }
}
