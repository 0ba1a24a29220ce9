.zoom-buttons { position: absolute; right: 0.5rem; bottom: 0.5rem; display: flex; gap: 0.25rem; }

button { width: 2rem; height: 2rem; min-height: 0; border-color: var(--edge); background: var(--glass); }
button[aria-disabled="true"] { opacity: 0.4; }

/* On a phone, two fingers zoom, and the tools and panels take up the bottom of the window. */
@media (max-width: 44rem) {
  .zoom-buttons { inset: 3.6rem 0.6rem auto auto; }
  button { width: 2.6rem; height: 2.6rem; }
  button:not(:last-child) { display: none; }
}
