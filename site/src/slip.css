.suggestion { position: relative; margin-top: 0.6rem; outline: none; scroll-margin: 0.5rem; }
.buttons { display: flex; flex-wrap: wrap; justify-content: space-between; gap: 0.4rem; }
.buttons button { padding-inline: 0.6rem; }
.buttons button:not(.primary) { border: 1px solid #8a6226; background: none; color: var(--cream); }
.buttons button:not(.primary):hover:enabled { border-color: var(--brass); background: #553a23; }

.slip { margin-top: 0.5rem; padding: 0.55rem 0.6rem 0.35rem; font-size: 0.85rem; }
ol, ul { margin: 0; padding: 0; list-style: none; }
li { display: flex; align-items: center; gap: 0.3rem; margin: 0; border-radius: 4px; }
li :global(svg) { flex: none; }

.plan { display: flex; flex-wrap: wrap; gap: 0.15rem 0.3rem; }
.plan li { gap: 0.2rem; padding: 0.15rem 0.3rem; }
.plan [aria-current] { background: #f7d977; font-weight: 700; text-decoration: underline; }
.is-taken { color: #6b5440; }
.tick { display: flex; color: #2f6f3a; }

h3 { margin: 0.4rem 0 0.1rem; font: italic 700 0.95rem var(--font-heading); }

.forecast li { min-height: 1.7rem; padding-inline: 0.3rem; line-height: 1.15; }
.is-real { background: #2f6f3a26; font-weight: 700; }
.picture { flex: none; width: 2.1em; }
.share { margin-left: auto; white-space: nowrap; font-variant-numeric: tabular-nums; }
