.crust { stroke: #4a2408; stroke-opacity: 0.55; stroke-width: 1.2; }
/* A dark crust shows against paper by itself, but needs a pale rim against the page and the oven. */
.dark-crust .crust { stroke: #fff6df; stroke-opacity: 0.9; stroke-width: 1.6; }
.underside { fill: #4a2408; opacity: 0.2; }
.scores { fill: none; stroke: #fff6df; stroke-opacity: 0.6; stroke-width: 2; stroke-linecap: round; }

text { font: 700 18px var(--font-heading); text-anchor: middle; fill: #301604; }
.dark-crust text { fill: #fff6df; }
.brownness { font: 700 15px var(--font-sans); fill: #ffe9c2; }
.timer circle { fill: #24120a; stroke: #ffe9c2; stroke-opacity: 0.5; }
.timer text { font: 700 12.5px var(--font-sans); fill: #ffe9c2; }

.badge-of-loaf { display: inline-block; flex: none; width: 2.1em; vertical-align: middle; }

.flight { pointer-events: none; }
.vanishes { opacity: 0; }

/* The numbers are drawn larger in a small picture: on a phone, or in a narrow column. They
   scale with the picture and not with the browser's font, so these limits alone are in pixels. */
.timer > *, .brownness { transform-box: fill-box; transform-origin: center; }
@media (max-width: 560px) { .timer > *, .brownness { scale: 1.25; } }
@container (max-width: 440px) { .timer > *, .brownness { scale: 1.25; } }

@media (prefers-reduced-motion: no-preference) {
  .route { animation: travel var(--move-time) ease-in-out; }
  .appears { animation: appear var(--move-time); }
  .vanishes { animation: vanish var(--move-time); }
}

@keyframes travel {
  0% { translate: var(--start); animation-timing-function: ease-in; }
  38% { translate: var(--first); animation-timing-function: linear; }
  62% { translate: var(--second); animation-timing-function: ease-out; }
}

@keyframes appear {
  0%, 15% { opacity: 0; }
  40% { opacity: 1; }
}

@keyframes vanish {
  0%, 50% { opacity: 1; }
  75% { opacity: 0; }
}
