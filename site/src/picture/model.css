.model {
  --line: #dcecff;
  --channel: #3c6a96;
  --chamber: #15304c;
  display: block;
  width: 100%;
  max-height: 21rem;
  overflow: visible;
  user-select: none;
}

text { font: italic 19px var(--font-heading); text-anchor: middle; fill: #b4cfea; }
