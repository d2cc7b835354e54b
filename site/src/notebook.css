.notebook { display: flex; flex-direction: column; }

header { display: flex; align-items: center; justify-content: space-between; padding: 0.6rem 0.75rem; }
h3 { margin: 0; font-size: 1.15rem; }

/* The pages take the height that's left, and never make the row of panels taller. */
.pages {
  position: relative;
  flex: 1 1 0;
  min-height: 13rem;
  overflow-y: auto;
  border-block: 1px solid #38261a33;
  background: linear-gradient(90deg, transparent 2rem, #c4553b55 2rem, #c4553b55 calc(2rem + 1px), transparent 0);
}

h4 { margin: 0; padding: 0.6rem 0.5rem 0.2rem 2.5rem; font: italic 700 0.95rem var(--font-heading); }
ol { margin: 0; padding: 0; list-style: none; }
li { margin: 0; border-bottom: 1px solid #5a7fa526; }

.blank, .raked { margin: 0; padding: 0.3rem 0.75rem 0.3rem 2.5rem; font: italic 0.95rem var(--font-heading); color: #6b5440; }

.line { display: flex; align-items: center; gap: 0.3rem; width: 100%; min-height: 1.9rem; padding-right: 0.4rem; font-size: 0.85rem; }
.line:disabled { opacity: 1; cursor: default; }
.line:hover:enabled { background: #38261a12; }
.line[aria-pressed="true"] { background: #1c3d5e26; }
.line:has(.disagrees) { background: #c4553b30; }
.agrees { color: #2f6f3a; }
.disagrees { color: #b02a10; }
.move-number { flex: none; width: 2.1rem; padding-right: 0.45rem; text-align: right; color: #7a6450; font-variant-numeric: tabular-nums; }
.line :global(svg) { flex: none; }
.jotting { flex: 1; text-align: left; line-height: 1.1; }
.pulled .jotting { font-weight: 700; }
.no-move .jotting { font-style: italic; color: #96371c; }

footer { display: grid; gap: 0.35rem; padding: 0.6rem 0.75rem 0.75rem; }
.suspects { margin: 0; font-size: 0.85rem; }
.suspects strong { font: 700 1.15rem var(--font-heading); }
.open-pieces { margin: 0; font-size: 0.85rem; line-height: 1.3; }
progress { width: 100%; }
