.name { position: relative; font: inherit; color: var(--gold); text-decoration: underline; text-decoration-thickness: 1px; pointer-events: auto; }
