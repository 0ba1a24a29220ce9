aside {
  position: absolute;
  top: var(--below-header);
  right: 0.6rem;
  box-sizing: border-box;
  display: flex;
  flex-direction: column;
  gap: 0.55rem;
  width: 22rem;
  max-height: calc(100% - var(--below-header) - 0.6rem);
  overflow-y: auto;
  padding: 0.6rem 0.85rem 0.85rem;
  border: 1px solid var(--edge);
  border-radius: 0.8rem;
  background: var(--glass);
  box-shadow: 0 8px 30px rgb(0 0 0 / 0.4);
  z-index: 2;
}

.covered { visibility: hidden; }
.left { right: auto; left: 0.6rem; }

header { display: flex; align-items: center; justify-content: space-between; }
h2 { margin: 0; font: 600 1.2rem var(--font-heading); color: var(--cream); }

figure { position: relative; margin: 0; }
.portrait { display: block; width: 100%; height: auto; aspect-ratio: 4 / 3; border-radius: 0.5rem; touch-action: none; }
.portrait:not(:focus-visible) + .crosshair { display: none; }

figcaption {
  position: absolute;
  top: 80%;
  left: 60%;
  right: 2%;
  margin: 0;
  text-align: center;
  font-size: 0.75rem;
  line-height: 1.2;
  color: #c5d3c4;
  pointer-events: none;
}

@media (max-width: 44rem) {
  aside, .left { inset: auto 0.5rem 3.9rem; width: auto; max-height: calc(100% - 11rem); }
  figure { width: 16rem; align-self: center; }
}
