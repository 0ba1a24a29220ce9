p { margin: 0; }

.painting { --thumbnail: 3.8rem; position: relative; display: flex; align-items: center; gap: 0.6rem; margin: 0; padding: 0.4rem 0; border-top: 1px solid var(--edge); }
.holdings { font-size: 0.85rem; color: var(--faint-text); }

/* The whole row opens the egg's card, except for its host's name. */
button { position: static; font-weight: 600; color: var(--cream); text-decoration: underline; }
button::after { content: ""; position: absolute; inset: 0; }
