.ticket { display: grid; grid-template-columns: minmax(0, 1fr); gap: 0.8rem; align-self: start; padding: 1.1rem 1.3rem 1.2rem; }

.matched { margin: 0 0 0.2rem; font-size: 0.85rem; font-weight: 700; color: #2f6f3a; }
h3 { margin: 0; font-size: 1.3rem; outline: none; }
ol { margin: 0; padding: 0; list-style: none; }

.wishes { display: flex; gap: 0.35rem; }

.wishes li {
  position: relative;
  display: grid;
  grid-template-columns: minmax(0, 1fr);
  flex: 1 1 0;
  place-items: center;
  gap: 0.3rem;
  min-width: 0;
  margin: 0;
  padding: 0.8rem 0.1rem 0.5rem;
  border: 2px dashed #38261a33;
  border-radius: 8px;
  font-size: clamp(1rem, 4.4vw, 1.6rem);
}

.wishes li > :global(svg) { max-width: 100%; }
.wishes li[aria-current] { border: 2px solid #b9791a; background: #fff9ec; }
.wishes .is-met { border: 2px solid #2f6f3a; background: #e3eccb; --stamp: #2f6f3a; }
.wishes .is-missed { border: 2px solid #b02a10; background: #f6d5c3; --stamp: #b02a10; }

.shade { font-size: 0.75rem; line-height: 1.1; text-align: center; color: #6b5440; }
strong.shade { color: #8f2f12; }

.stamp {
  position: absolute;
  top: -0.6rem;
  display: grid;
  place-items: center;
  width: 1.2rem;
  height: 1.2rem;
  border-radius: 50%;
  background: var(--stamp);
  color: white;
  font-size: 0.75rem;
}

.count { display: flex; align-items: baseline; justify-content: space-between; margin: 0 0 -0.4rem; }
.count strong { font: 700 1.2rem var(--font-heading); }

.trail { display: flex; flex-wrap: wrap; gap: 3px; }
.trail li { display: grid; place-items: center; width: 1.5rem; height: 1.5rem; margin: 0; border-radius: 4px; background: var(--ink); color: var(--paper); }
.trail .is-over { background: #a8553a; }
.trail .to-come { background: #38261a18; }

.advice { display: flex; align-items: center; min-height: 3.4rem; margin: 0; padding: 0.3rem 0.75rem; border-radius: 4px; background: #38261a10; }
.is-spoiled { background: #f6d5c3; color: #7d1d09; }
.is-delivered { justify-content: center; background: #2f6f3a; color: white; font: 700 1.4rem var(--font-heading); text-align: center; }

.buttons { display: flex; flex-wrap: wrap; gap: 0.5rem; }
.buttons > * { flex: 1; min-height: 2.6rem; padding-inline: 0.4rem; }
.buttons .one-way { min-height: 0; margin: 0; font-size: 0.85rem; text-align: center; color: #6b5440; }

/* Under 22.5em, which is a phone that's narrower than 360 pixels at the usual font. */
@media (max-width: 22.45em) {
  .ticket { padding-inline: 0.5rem; }
  .wishes { gap: 0.2rem; }
}

/* Under 20em, which takes a large font on a small phone, the cards go in two rows. */
@media (max-width: 19.95em) {
  .wishes { display: grid; grid-template-columns: repeat(3, 1fr); gap: 0.7rem 0.3rem; }
}

/* The ticket and its banner grow into their places, so they never reach over anything else. */
@media (prefers-reduced-motion: no-preference) {
  .ticket { animation: arrive 0.7s 0.6s ease-out backwards; }
  .is-delivered { animation: arrive 0.3s 0.3s ease-in backwards; }
  .stamp { animation: stamp 0.3s 0.3s ease-in backwards; }
}

@keyframes arrive { from { opacity: 0; scale: 0.9; } }
@keyframes stamp { from { opacity: 0; scale: 1.25; } }
