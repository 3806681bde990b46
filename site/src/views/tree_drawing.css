.frame { display: flex; flex: 1; min-width: 0; min-height: 9rem; overflow: auto; container-type: size; }

/* --unit is one of the layout's lengths. A small family grows to fill the frame, and a large one
   scrolls in it, so that its names never get too small to read. */
.drawing {
  --fitting: min((100cqw - 2rem) / var(--width), (100cqh - 1rem) / var(--height));
  --unit: clamp(0.875rem / 16, var(--fitting), 1.4rem / 16);
  position: relative;
  flex: none;
  box-sizing: content-box;
  width: calc(var(--width) * var(--unit));
  height: calc(var(--height) * var(--unit));
  margin: auto;
  border: solid transparent;
  border-width: 1rem 0.5rem 0;
  font-size: calc(16 * var(--unit));
}

svg { position: absolute; width: 100%; height: 100%; overflow: visible; fill: none; }
.tie { stroke: var(--faint-ink); stroke-width: 1.5; stroke-linecap: butt; }
.tie-adoption { stroke-dasharray: 5 4; }
.red-thread { stroke: var(--thread); stroke-width: 2.6; }
.arrow { fill: var(--thread); }

.place {
  position: absolute;
  top: calc(var(--y) * var(--unit));
  left: calc((var(--x) - 44) * var(--unit));
  width: calc(88 * var(--unit));
}

.member {
  display: flex;
  flex-direction: column;
  gap: 0;
  align-items: center;
  width: 100%;
  padding: 0;
  background: none;
  font: inherit;
  line-height: 1.1;
  text-wrap: nowrap;
  cursor: pointer;
  scroll-margin: 1rem 7rem;
}
.member :global(.cameo) { width: calc(56 * var(--unit)); height: calc(70 * var(--unit)); margin-bottom: 0.33em; }

/* A long name is smaller, so that two lines of it are no taller. The very widest need more. */
.member strong {
  display: flex;
  align-items: center;
  min-height: calc(17.6 * var(--unit));
  font-size: var(--size);
  line-height: 0.85;
  text-align: center;
  text-wrap: wrap;
  word-break: break-all;
}
.dates { color: var(--faint-ink); font-size: 0.9em; font-style: italic; }

.reached :global(.cameo) { box-shadow: 0 0 0 2px var(--print), 0 0 0 4px var(--thread); }
.faded :global(.cameo) { opacity: 0.35; filter: grayscale(0.7); }
.faded strong { color: var(--faint-ink); font-weight: normal; }

.member:hover strong { text-decoration: underline; }
.member[aria-pressed="true"] strong { padding: 0 0.2em; border-radius: 0.6em; background: var(--ink); color: var(--print); }

.skip { position: absolute; z-index: 1; top: 100%; left: 50%; translate: -50%; background: var(--print); white-space: nowrap; }
.skip:not(:focus) { opacity: 0; pointer-events: none; }
