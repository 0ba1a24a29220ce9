@import "stet/look";

@palette { color: #e9b949; gray: neutral }

:root {
  --font-heading: "Iowan Old Style", "Palatino Linotype", Palatino, Georgia, serif;
  --glass: rgb(10 27 29 / 0.9);
  --edge: rgb(255 244 214 / 0.16);
  --cream: #f7efd9;
  --faint-text: #c5d3c4;
  --gold: #ffc83c;
  --alarm: #ff6a4d;
  --kin: #ff7ae0;

  /* This far from the window's bottom is clear of the buttons there, such as a phone's tools. */
  --above-buttons: 3.9rem;
}

html, body { margin: 0; height: 100%; overflow: hidden; background: #0d3338; }
main { --below-header: 4.6rem; --undo-room: 0rem; position: fixed; inset: 0; color: var(--cream); }
main:has(.following) { --below-header: 6rem; }

/* The hint and the panels keep this much further from the bottom, to leave Undo swap clear. */
main:has(.undo-swap) { --undo-room: 3.25rem; }

.marsh { position: absolute; inset: 0; width: 100%; height: 100%; touch-action: none; }
.marsh:focus-visible { outline-offset: -2px; }
.look-tool, .paint-tool { cursor: pointer; }
.decoy-tool { cursor: crosshair; }
.swap-tool { cursor: grab; }
.no-gpu { position: absolute; inset: 45% 1rem auto; text-align: center; }

.crosshair {
  position: absolute;
  width: 1rem;
  height: 1rem;
  translate: -50% -50%;
  border: 2px solid white;
  border-radius: 50%;
  box-shadow: 0 0 0 2px #0a1b1d, inset 0 0 0 2px #0a1b1d;
  pointer-events: none;
  z-index: 3;
}

.hint {
  position: absolute;
  bottom: calc(0.2rem + var(--undo-room));
  left: 50%;
  translate: -50%;
  width: max-content;
  max-width: calc(100% - 17rem);
  margin: 0;
  padding: 0.05rem 0.8rem;
  border-radius: 0.8rem;
  font-size: 0.82rem;
  text-align: center;
  background: var(--glass);
  pointer-events: none;
}

dialog { width: 36rem; background: #0d2325; }

@media (max-width: 56rem) {
  main, main:has(.following) { --below-header: 6.6rem; }
}

/* On a phone, the tools are at the bottom, where a thumb can reach them. */
@media (max-width: 44rem) {
  .hint { bottom: calc(var(--above-buttons) + var(--undo-room)); max-width: calc(100% - 2.5rem); }
}
