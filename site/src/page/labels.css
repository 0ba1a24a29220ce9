.labels { position: absolute; inset: 0; overflow: hidden; pointer-events: none; user-select: none; }
.pinned { position: absolute; translate: -50% -50%; white-space: nowrap; }

.caption {
  display: block;
  padding: 0.1rem 0.6rem;
  border-radius: 1rem;
  font-size: 0.85rem;
  font-weight: 600;
  color: #1c1a12;
  background: var(--cream);
  box-shadow: 0 2px 8px rgb(0 0 0 / 0.5);
  animation: rise 0.3s ease-out;
}

.learning { font-size: 0.75rem; font-weight: 400; color: var(--cream); background: var(--glass); }
.own { background: var(--alarm); }
.cuckoo, .changeling { background: var(--gold); }

.row-year {
  display: block;
  padding: 0 0.35em;
  border-radius: 1em;
  font: italic 600 clamp(0.7rem, 1.15vw, 1.1rem) / 1.25 var(--font-heading);
  color: #33260f;
  background: #c4af86;
}

@keyframes rise { from { opacity: 0; translate: 0 0.6rem; } }
