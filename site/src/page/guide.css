.guide { display: grid; gap: 1rem; }
h2 { margin: 0; outline: none; font-family: var(--font-heading); }

.entries { display: grid; grid-template-columns: auto 1fr; gap: 0.55rem 1rem; margin: 0; }
.entries dt { font: italic 600 1rem/1.35 var(--font-heading); color: var(--gold); }
.entries dd { margin: 0; }

.guide :global(.shortcuts) { display: grid; grid-template-columns: 1fr 1fr; gap: 0 2rem; margin: 0; }

.arrows { margin: 0; }

@media (hover: none), (max-width: 44rem) {
  .guide :global(.shortcuts), .arrows { display: none; }
}
