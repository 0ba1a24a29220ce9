.following {
  position: absolute;
  top: 3.6rem;
  left: 50%;
  translate: -50%;
  display: flex;
  padding: 0.1rem;
  border: 1px solid var(--kin);
  border-radius: 0.7rem;
  background: var(--glass);
}

button { color: var(--cream); }
button[aria-pressed="true"] { background: var(--kin); color: #22190a; }
button:first-child { flex: 0 1 auto; min-width: 0; }
button span { overflow: hidden; text-overflow: ellipsis; }

p { margin: 0; }
.prospects { color: var(--kin); }
.member { display: grid; gap: 0.3rem; margin: 0; padding: 0.35rem 0; border-top: 1px solid var(--edge); }
.line { display: flex; align-items: center; gap: 0.6rem; }
.who { flex: 1; display: flex; align-items: baseline; justify-content: space-between; gap: 0.5rem; font-weight: 600; }
.who small { font-weight: 400; color: var(--faint-text); }

@media (max-width: 56rem) {
  .following { top: 4.2rem; }
}

@media (max-width: 44rem) {
  .following { left: 0.6rem; translate: none; box-sizing: border-box; max-width: calc(100% - 8rem); }
}
