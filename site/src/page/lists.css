.rows { min-height: 0; margin: 0 -0.4rem; padding: 0 0.4rem; overflow-y: auto; list-style: none; }
.outcome { margin: 0; font-size: 0.85rem; }
