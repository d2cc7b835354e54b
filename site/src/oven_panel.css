.oven-panel { display: grid; gap: 0.6rem; align-content: start; }

.report {
  min-height: 1.5em;
  margin: 0;
  font: italic 1.05rem var(--font-heading);
  text-align: center;
  color: var(--cream);
}

.moves { display: grid; grid-template-columns: repeat(4, 1fr); gap: 0.5rem; }

.moves button {
  min-height: 2.9rem;
  padding-inline: 0.4rem;
  border: 1px solid #8a6226;
  background: linear-gradient(#4a3220, #352214);
  color: var(--cream);
  font-weight: 600;
  touch-action: manipulation;
}

.moves button:hover:enabled { border-color: var(--brass); background: #553a23; }

@media (max-width: 560px) {
  .oven-panel > :global(svg) { width: calc(100% + 1.2rem); max-width: none; margin-inline: -0.6rem; }
  .report { min-height: 2.5em; font-size: 0.95rem; }
  .moves button { flex-direction: column; gap: 0.1rem; height: auto; padding: 0.4rem 0; font-size: 0.8rem; }
}
