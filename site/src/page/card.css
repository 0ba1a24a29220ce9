p { margin: 0; }
.mother { font: italic 600 1.3rem var(--font-heading); color: var(--gold); }
