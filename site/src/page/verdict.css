.verdict { display: grid; gap: 0.35rem; padding-top: 0.6rem; border-top: 1px solid var(--edge); }
p { margin: 0; }
.host { font-size: 0.82rem; color: var(--faint-text); }

.scale { position: relative; height: 0.55rem; margin: 0.4rem 0.4rem 0.2rem; border-radius: 1rem; background: #7d3527; }
.allowed { height: 100%; border-radius: 1rem 0 0 1rem; background: #69b983; transition: width 0.3s; }

.egg {
  position: absolute;
  top: 50%;
  width: 0.85rem;
  height: 1.15rem;
  translate: -50% -50%;
  border-radius: 50% / 42% 42% 58% 58%;
  background: var(--cream);
  box-shadow: 0 0 0 2px #0a1b1d;
  transition: left 0.2s;
}

.figures { display: flex; justify-content: space-between; font-size: 0.78rem; font-variant-numeric: tabular-nums; color: var(--faint-text); }
.ruling { font-weight: 600; color: #93dcaa; }
.rejected { color: #ff927b; }
.advice { display: block; font-weight: 400; color: var(--cream); }
