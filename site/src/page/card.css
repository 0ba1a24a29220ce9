p { margin: 0; }
.mother { font: italic 600 1.3rem var(--font-heading); color: var(--gold); }
.years { font: italic 600 1.05rem var(--font-heading); color: var(--gold); }
.origin { --thumbnail: 6rem; display: flex; align-items: center; gap: 0.75rem; }
