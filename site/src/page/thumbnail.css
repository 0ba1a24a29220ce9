.thumbnail { display: block; flex: none; width: var(--thumbnail, 3rem); height: var(--thumbnail, 3rem); border-radius: 0.5rem; }
