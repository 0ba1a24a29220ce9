.undo-swap {
  position: absolute;
  bottom: 0.4rem;
  left: 50%;
  translate: -50%;
  height: 2.75rem;
  border-color: var(--edge);
  border-radius: 0.7rem;
  color: var(--cream);
  background: var(--glass);
}

/* Only its words fade, since the shore would show through them. */
.undo-swap[aria-disabled="true"] { opacity: 1; color: rgb(247 239 217 / 0.35); }

/* On a phone, it's above the tools. */
@media (max-width: 44rem) {
  .undo-swap { bottom: var(--above-buttons); }
}
