aside {
  position: absolute;
  top: var(--below-header);
  right: 0.6rem;
  box-sizing: border-box;
  display: flex;
  flex-direction: column;
  gap: 0.55rem;
  width: 22rem;
  max-height: calc(100% - var(--below-header) - 0.6rem - var(--undo-room));
  overflow-y: auto;
  padding: 0.6rem 0.85rem 0.85rem;
  border: 1px solid var(--edge);
  border-radius: 0.8rem;
  background: var(--glass);
  box-shadow: 0 8px 30px rgb(0 0 0 / 0.4);
  z-index: 2;
}

.covered { visibility: hidden; }

/* A long list stops short of the buttons at the bottom. */
aside:has(:global(.rows)) { max-height: calc(100% - var(--below-header) - var(--above-buttons)); }

.left { right: auto; left: 0.6rem; }

header { display: flex; align-items: center; justify-content: space-between; }
h2 { margin: 0; font: 600 1.2rem var(--font-heading); color: var(--cream); }

figure { flex: none; position: relative; margin: 0; }
.portrait { display: block; width: 100%; height: auto; aspect-ratio: 4 / 3; border-radius: 0.5rem; touch-action: none; }
.portrait:not(:focus-visible) + .crosshair { display: none; }

figcaption {
  position: absolute;
  top: 80%;
  left: 60%;
  right: 2%;
  margin: 0;
  text-align: center;
  font-size: 0.75rem;
  line-height: 1.2;
  color: var(--faint-text);
  pointer-events: none;
}

@media (max-width: 44rem) {
  figure { width: 14rem; align-self: center; }
}

/* On a phone it's a sheet, which leaves room for a nest above it. */
@media (max-width: 44rem) and (orientation: portrait) {
  aside, .left { inset: auto 0.5rem calc(var(--above-buttons) + var(--undo-room)); width: auto; max-height: calc(100% - 16.3rem - var(--undo-room)); gap: 0.45rem; background: #0a1b1d; }

  /* A list's rows would move if it grew. */
  aside:has(:global(.rows)) { height: calc(46% - var(--undo-room)); }
}

@media (max-width: 44rem) and (orientation: landscape) {
  aside, aside:has(:global(.rows)) { max-width: 55%; max-height: calc(100% - var(--below-header) - var(--above-buttons) - var(--undo-room)); }
}
