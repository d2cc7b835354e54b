.oven-list { width: 48rem; max-width: calc(100vw - 1.5rem); }

header, footer { display: flex; flex-wrap: wrap; align-items: center; justify-content: space-between; gap: 0.5rem; }
footer button { max-width: 100%; height: auto; white-space: normal; }
h2 { margin: 0; font-size: 1.4rem; }

ol { display: grid; grid-template-columns: repeat(auto-fill, minmax(8rem, 1fr)); gap: 0.6rem; margin: 1rem 0; padding: 0; list-style: none; }
li { margin: 0; }

a {
  display: grid;
  justify-items: center;
  gap: 0.35rem;
  height: 100%;
  padding: 0.8rem 0.3rem;
  border: 1px solid #fbeed622;
  border-radius: 8px;
  background: #3a2113;
  color: var(--cream);
  text-align: center;
  text-decoration: none;
}

a:hover { background: #4d2d19; }
a[aria-current] { border-color: var(--brass); }

.arch {
  display: grid;
  place-items: center;
  width: 3.6rem;
  height: 2.7rem;
  border: 4px solid #a08b72;
  border-radius: 2rem 2rem 3px 3px;
  background: radial-gradient(circle at 50% 130%, #f0801f, #3d0f05 75%);
  font: 700 1.25rem var(--font-heading);
}

.name { font-family: var(--font-heading); }
