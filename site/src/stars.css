.star-list { display: grid; gap: 0.25rem; margin: 0; padding: 0.8rem 0 0; border-top: 1px dashed #38261a55; list-style: none; }
.star-list li { display: flex; align-items: center; gap: 0.5rem; margin: 0; color: #6b5440; }
.star-list span { display: flex; font-size: 1.15rem; }
.star-list .is-earned { color: var(--ink); font-weight: 700; }

.star-row { display: flex; gap: 0.15rem; color: #a08b72; }

.is-earned :global(svg) { fill: #f0b429; color: #a86a0a; }
