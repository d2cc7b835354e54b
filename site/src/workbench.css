.workbench {
  display: flex;
  flex-direction: column;
  gap: 0.4rem;
  padding: 0.7rem 0.9rem 0.9rem;
  border-radius: 4px;
  background:
    linear-gradient(#ffffff0a 1px, transparent 0) 0 0 / 20px 20px,
    linear-gradient(90deg, #ffffff0a 1px, transparent 0) 0 0 / 20px 20px,
    #1c3d5e;
  color: #e6f0fb;
  box-shadow: 0 8px 24px #0008;
}

header { display: flex; align-items: baseline; justify-content: space-between; gap: 0.5rem; }
h3 { margin: 0; font-size: 1.15rem; }

.chooser { display: flex; align-items: baseline; gap: 0.4rem; font-size: 0.85rem; }
.name { flex: none; width: 3rem; font-weight: 700; }
.holds { color: #b4cfea; }

.options { display: flex; flex: 1; flex-wrap: wrap; gap: 3px; }
.capacities { flex: none; }
.mechanisms { display: grid; grid-template-columns: repeat(3, 1fr); }

.options button {
  flex: 1 1 auto;
  min-width: 1.85rem;
  height: auto;
  min-height: 1.85rem;
  padding: 0 0.3rem;
  border: 1px solid #6f9bc6;
  border-radius: 4px;
  background: #15304c;
  color: inherit;
  font-size: inherit;
}

.options button:hover { background: #2b5580; }
.options button[aria-pressed="true"] { border-color: #e6f0fb; background: #e6f0fb; color: #12283f; }

.explanation { min-height: 2.6em; margin: 0 0 0 3.4rem; font-size: 0.8rem; line-height: 1.3; color: #c3d9ef; }

.moment { font: italic 0.95rem var(--font-heading); color: #b4cfea; }

.verdict {
  display: flex;
  align-items: center;
  min-height: 3.2rem;
  margin: auto 0 0;
  padding: 0.3rem 0.7rem;
  border-radius: 4px;
  background: #12283f;
  font-size: 0.87rem;
  line-height: 1.3;
}

.verdict.is-faulty { background: #6b2417; color: #ffe9df; }

@media (pointer: coarse) {
  .options button { min-height: 2.5rem; }
}

@media (max-width: 27.5em) {
  .workbench { padding-inline: 0.6rem; }
  .chooser { font-size: 0.75rem; }
  .holds { display: none; }
  .options button { padding: 0 0.15rem; }
}

/* Under 22.5em, which is a phone that's narrower than 360 pixels at the usual font. */
@media (max-width: 22.45em) {
  .chooser { gap: 0.25rem; }
  .name { width: 2.6rem; }
  .explanation { margin-left: 2.85rem; }
  .mechanisms { grid-template-columns: repeat(2, 1fr); }
  .options button { min-width: 1.6rem; }
}

/* Under 20em, which takes a large font on a small phone, a part's size goes under its kind. */
@media (max-width: 19.95em) {
  .chooser { display: grid; grid-template-columns: auto 1fr; }
  .holds { display: block; }
  .options button { white-space: normal; }
}
