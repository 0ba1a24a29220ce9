.bar {
  position: absolute;
  inset: 0.5rem 0.6rem auto;
  display: grid;
  grid-template-columns: minmax(0, 1fr) auto 1fr;
  align-items: start;
  gap: 0.5rem;
  pointer-events: none;
}

.bar > * {
  pointer-events: auto;
  background: var(--glass);
  border: 1px solid var(--edge);
  border-radius: 0.7rem;
}

/* The title gives way, so that it never pushes a button out of the window. */
hgroup { justify-self: start; display: block; width: 100%; max-width: 15.5rem; overflow: hidden; }
h1 { margin: 0; padding: 0.35rem 0.8rem 0; font-size: 1.2rem; line-height: 1.2; color: var(--cream); }
.date { margin: 0; padding: 0 0.8rem 0.25rem; font-size: 0.8rem; color: var(--faint-text); white-space: nowrap; }
.year-track > div { height: 3px; background: var(--gold); }

.tools, .extras { display: flex; padding: 0.25rem; gap: 0.15rem; }
.extras { justify-self: end; }
button { color: var(--cream); }
button[aria-pressed="true"] { background: var(--gold); color: #22190a; }

/* A narrow header has no room for it, so it goes underneath. */
@media (max-width: 56rem) {
  .your-eggs {
    position: fixed;
    inset: 3.6rem 0.6rem auto auto;
    flex-direction: column;
    gap: 0;
    height: 2.6rem;
    min-height: 0;
    padding: 0 0.3rem;
    border-color: var(--edge);
    font-size: 0.68rem;
    background: var(--glass);
  }
}

@media (max-width: 44rem) {
  .your-eggs { right: 3.45rem; }
  .bar { grid-template-columns: 1fr auto; }
  .tools { position: fixed; bottom: 0.5rem; left: 50%; translate: -50%; }
}

/* Where the tools are short of room, each one's name goes under its icon. */
@media (max-width: 24rem), (min-width: 44.01rem) and (max-width: 52rem) {
  .tools button { flex-direction: column; gap: 0; padding-block: 0; font-size: 0.75rem; }
}
