.parts-key {
  --line: #e3c99f;
  display: flex;
  flex-wrap: wrap;
  gap: 0.4rem 2.5rem;
  margin: 1rem 0 0;
  padding: 0;
  list-style: none;
}

.parts-key li { display: flex; align-items: center; gap: 0.7rem; max-width: 30rem; margin: 0; }
.parts-key svg { flex: none; width: 3.4rem; }
.parts-key p { margin: 0; font-size: 0.87rem; color: #d3bf9f; }
.lever { fill: none; stroke: var(--brass); stroke-width: 6; stroke-linecap: round; }
strong { color: var(--cream); }

.help { width: 42rem; max-width: calc(100vw - 1.5rem); }
.help > * { margin-block: 0 0.6rem; }
.help h2 { font-size: 1.4rem; outline: none; }
.help h3 { font-size: 1.1rem; color: var(--brass); }
.help li { margin-block: 0.25rem; }
.help footer { display: flex; justify-content: end; margin: 0; }

.shades { display: flex; flex-wrap: wrap; justify-content: center; gap: 0.5rem; font-size: 1.1rem; }
.shades span { display: grid; justify-items: center; }
