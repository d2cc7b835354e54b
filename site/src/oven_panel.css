/* What's in a container can't widen it, so the panel always keeps to its column. */
.oven-panel { container-type: inline-size; display: grid; grid-template-columns: minmax(0, 1fr); gap: 0.6rem; align-content: start; }

.report {
  min-height: 1.5em;
  margin: 0;
  font: italic 1.05rem var(--font-heading);
  text-align: center;
  color: var(--cream);
}

.moves { display: grid; grid-template-columns: repeat(4, 1fr); gap: 0.5rem; }

.moves button {
  min-height: 2.9rem;
  padding-inline: 0.4rem;
  border: 1px solid #8a6226;
  background: linear-gradient(#4a3220, #352214);
  color: var(--cream);
  font-weight: 600;
  touch-action: manipulation;
}

.moves button:hover:enabled { border-color: var(--brass); background: #553a23; }

/* On a phone, the picture reaches into the page's margins. */
@media (max-width: 35em) {
  .oven-panel { margin-inline: -0.6rem; }
  .report, .moves { margin-inline: 0.6rem; }
}

@container (max-width: 32em) {
  .report { min-height: 2.5em; font-size: 0.95rem; }
  .moves button { flex-direction: column; gap: 0.1rem; height: auto; padding: 0.4rem 0; font-size: 0.8rem; white-space: normal; }
}
