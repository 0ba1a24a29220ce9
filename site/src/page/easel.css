.brushes { display: flex; align-items: center; gap: 0.25rem; }
.segmented { margin-right: auto; }
.segmented [aria-pressed="true"] { background: var(--cream); color: #22190a; }

/* These stay in reach if the easel has to scroll. */
.choice { position: sticky; bottom: 0; display: grid; grid-template-columns: auto 1fr auto; gap: 0.3rem; }

.dyes { display: grid; gap: 0.45rem; }
label { display: grid; grid-template-columns: 3rem 1fr; align-items: center; font-size: 0.82rem; }

input { appearance: none; grid-column: 2; overflow: visible; width: 100%; height: 0.8rem; min-height: 0; margin: 0; padding: 0; border: 1px solid var(--edge); border-radius: 1rem; }
input::-webkit-slider-thumb { appearance: none; width: 1.15rem; height: 1.15rem; border: 3px solid #0a1b1d; border-radius: 50%; background: var(--cream); }
input::-moz-range-thumb { width: 0.8rem; height: 0.8rem; border: 3px solid #0a1b1d; border-radius: 50%; background: var(--cream); }

/* These are the colors in draw/dyes.stet. */
.hue { background: linear-gradient(to right, #c9553a, #e88a76, #eab070, #e6d284, #aab65c, #6cbc88, #3fbfbc, #4ba0de, #8a96d6); }
.depth { background: linear-gradient(to right, #f4efe2, #a9874e); }
.ink { background: linear-gradient(to right, #a8381a, #5c2c1a, #17122a); }
