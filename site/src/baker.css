.buttons { display: flex; flex-wrap: wrap; gap: 0.5rem; }
.buttons button { min-height: 2.6rem; }
.buttons .primary { flex: 1; font-weight: 700; }
.buttons .ghost { color: inherit; }
