@import "stet/look";

@palette { color: #8f2f26; gray: warm }

:root {
  --font-sans: "Iowan Old Style", "Palatino Linotype", Palatino, Georgia, "Liberation Serif", serif;
  --font-heading: var(--font-sans);
  --font-size: 16px;
  --radius: 4px;

  --paper: #f4ead5;
  --print: #fbf6ea;
  --rule: #d6c6a4;
  --ink: #33251c;
  --faint-ink: #6f5d49;
  --chalk: #f0e6d2;
  --gold: #dcb970;
  --thread: #cf2a1b;
}

body { background: radial-gradient(ellipse at 50% 30%, #30443d, #141e1b) fixed #1b2723; }
svg { stroke-linecap: round; stroke-linejoin: round; }

.desk {
  display: flex;
  flex-direction: column;
  max-width: 1560px;
  height: 100dvh;
  margin: auto;
  padding: 0 1.25rem 1rem;
  background: none;
}

.masthead { display: flex; flex-wrap: wrap; gap: 0 1.2rem; align-items: baseline; padding: 0.7rem 0.6rem; color: var(--chalk); }
.masthead h1 { margin: 0; color: var(--gold); font-size: 1.75rem; font-weight: normal; letter-spacing: 0.01em; }
.masthead p { flex: 1; margin: 0; font-style: italic; }

.book {
  position: relative;
  display: grid;
  flex: 1;
  grid-template: minmax(0, 1fr) / minmax(0, 57fr) minmax(0, 43fr);
  min-height: 26rem;
  padding: 10px;
  border-radius: 10px;
  background: #5d2620;
  box-shadow: 0 14px 40px #000a, inset 0 0 0 2px #0004;
  perspective: 2600px;
}

.photos {
  overflow: hidden auto;
  padding: 1.2rem 2.2rem 1.5rem 1.8rem;
  background: linear-gradient(to left, #000a, transparent 2.5rem) #2a2624;
  color: var(--chalk);
  scrollbar-color: #6b5e52 transparent;
}

.notes {
  display: flex;
  flex-direction: column;
  background: linear-gradient(to right, #5a3c1a55, transparent 1.6rem) var(--paper);
  color: var(--ink);
}

@media (max-width: 900px) {
  .desk { height: auto; padding: 0 0.3rem 1rem; }
  .masthead p { flex-basis: 100%; order: 1; }
  .book { display: block; padding: 5px; perspective: none; }
  .photos { padding: 1rem 0.7rem; background: #2a2624; }
  .notes { background: var(--paper); }
}
