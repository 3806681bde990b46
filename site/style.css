@import "stet/look";

@palette { color: #8f2f26; gray: warm }

:root {
  --font-sans: "Iowan Old Style", "Palatino Linotype", Palatino, Georgia, "Liberation Serif", serif;
  --font-heading: var(--font-sans);
  --font-size: 16px;
  --radius: 4px;

  --paper: #f4ead5;
  --print: #fbf6ea;
  --rule: #d6c6a4;
  --ink: #33251c;
  --faint-ink: #6f5d49;
  --chalk: #f0e6d2;
  --gold: #dcb970;
  --thread: #cf2a1b;
}

body { background: radial-gradient(ellipse at 50% 30%, #30443d, #141e1b) fixed #1b2723; }
svg { stroke-linecap: round; stroke-linejoin: round; }

.desk {
  display: flex;
  flex-direction: column;
  max-width: 1560px;
  height: 100dvh;
  margin: auto;
  padding: 0 1.25rem 1rem;
  background: none;
}

/* A name is shown as it was typed, even with two spaces in a row. */
.desk, .desk button { white-space-collapse: preserve; }

/* Wherever there may be a name, one that's wider than its place goes on to another line. */
.sheet, .news, .name, dialog h2 { overflow-wrap: anywhere; }

/* One character can be of any size, as a chain of joined emoji is, and has nowhere to break. */
.name, .relation, .news li { max-width: 100%; overflow: clip; overflow-clip-margin: 0.3em; }

.masthead { display: flex; flex-wrap: wrap; gap: 0 1.2rem; align-items: baseline; padding: 0.7rem 0.6rem; color: var(--chalk); }
.masthead h1 { margin: 0; color: var(--gold); font-size: 1.75rem; font-weight: normal; letter-spacing: 0.01em; }
.masthead p { flex: 1; margin: 0; font-style: italic; }
.masthead button { width: auto; color: inherit; font-size: 0.9rem; text-decoration: underline; cursor: pointer; }
#tree-button { padding: 0 0.8rem; border: 1px solid; border-radius: 1rem; color: var(--gold); text-decoration: none; }
#tree-button[aria-expanded="true"] { border-color: var(--gold); background: var(--gold); color: var(--ink); }
#tree-button:focus-visible { outline-color: var(--gold); }
#tree-button svg { margin-right: 0.35rem; vertical-align: -0.15em; }

.book {
  position: relative;
  display: grid;
  flex: 1;
  grid-template: minmax(0, 1fr) / minmax(0, 57fr) minmax(0, 43fr);
  min-height: 26rem;
  padding: 10px;
  border-radius: 10px;
  background: #5d2620;
  box-shadow: 0 14px 40px #000a, inset 0 0 0 2px #0004;
  perspective: 2600px;
}

.photos {
  overflow: hidden auto;
  padding: 1.2rem 2.2rem 1.5rem 1.8rem;
  background: linear-gradient(to left, #000a, transparent 2.5rem) #2a2624;
  color: var(--chalk);
  scrollbar-color: #6b5e52 transparent;
}

.notes {
  display: flex;
  flex-direction: column;
  background: linear-gradient(to right, #5a3c1a55, transparent 1.6rem) var(--paper);
  color: var(--ink);
}

.notes [role="tablist"] { flex: none; margin: 0.2rem 1.2rem 0 1.9rem; border-color: var(--rule); }
.notes [role="tabpanel"] { display: flex; flex: 1; flex-direction: column; min-height: 0; margin: 0; padding: 0; }

/* The part of the right-hand page that scrolls, and the bar that stays below it. */
.sheet { flex: 1; min-height: 0; overflow-y: auto; position: relative; padding: 0.9rem 1.2rem 1rem 1.9rem; }
.sheet h2 { margin: 0; font-size: 1.45rem; font-weight: normal; }
.sheet-footer { display: flex; gap: 1rem; align-items: center; padding: 0.6rem 1.2rem 0.6rem 1.9rem; border-top: 1px solid var(--rule); }
.sheet-footer p { flex: 1; }

/* Whatever has the focus is scrolled to with room for its ring. */
html:has(.sheet-footer), .sheet { scroll-padding-block: 0.5rem; }

.sheet .ruled {
  margin: 0.9rem 0 0.3rem;
  border-bottom: 1px solid var(--rule);
  color: var(--primary);
  font-size: 1.05rem;
  font-style: italic;
  font-weight: normal;
}

.aside { margin: 0; color: var(--faint-ink); font-size: 0.92rem; font-style: italic; line-height: 1.3; }

.sentence { display: inline-block; }
.sentence::first-letter { text-transform: uppercase; }

/* Each expression has an ink of its own. */
.tone { color: var(--tone); font-weight: bold; }
p > .tone { white-space: nowrap; }
.tone-grin { --tone: #8a5a00; }
.tone-smirk { --tone: #7a3f8f; }
.tone-frown { --tone: #45506b; }
.tone-grimace { --tone: #ab2f22; }
.tone-squint { --tone: #3f6b24; }
.tone-wonder { --tone: #11697d; }

dialog.renamer { width: min(24rem, 96vw); background: var(--paper); color: var(--ink); }

/* A dialog that offers a choice of portraits. */
dialog.chooser { width: min(66rem, 96vw); max-width: none; background: var(--paper); color: var(--ink); cursor: auto; }
.chooser header { display: flex; flex-wrap: nowrap; gap: 1rem; align-items: baseline; justify-content: space-between; }
.chooser .cards { display: grid; grid-template-columns: repeat(auto-fit, minmax(min(8rem, 24vw), 1fr)); gap: 0.7rem; margin-top: 0.8rem; }
.chooser .cards button {
  display: flex;
  flex-direction: column;
  gap: 0;
  align-items: center;
  justify-content: start;
  padding: 6px;
  background: var(--print);
  box-shadow: 0 1px 4px #0005;
  font-size: 0.9rem;
  line-height: 1.25;
  text-align: center;
  overflow-wrap: normal;
  cursor: pointer;
  transition: translate 120ms;
}
.chooser .cards button:hover { translate: 0 -3px; }
.chooser .cards [aria-pressed="true"] { outline: 3px solid var(--primary); }
.chooser .cards .tone { font-weight: normal; }
.chooser .cameo { width: 100%; margin-bottom: 0.35rem; }

.cameo { display: block; flex: none; background: #d9ccb0; }
.cameo-face { border-radius: 50%; box-shadow: 0 0 0 2px var(--print), 0 1px 4px 2px #0004; }

.lit { opacity: 1; stroke: var(--thread); stroke-width: 2.2; }
.lit[data-feature="jaw"], .lit[data-feature="nose"] { stroke-width: 3.4; }

.toast { border-color: var(--gold); background: var(--print); color: var(--ink); }

/* views/turn_bar.stet sets how long this takes, since no other page turns until it has landed. */
.turning-leaf {
  position: absolute;
  inset: 10px 10px 10px 57%;
  background: var(--paper);
  box-shadow: 0 0 40px #0008;
  transform-origin: left;
  animation: turn ease-in-out forwards;
  pointer-events: none;
}

@keyframes turn {
  45% { background: #cdbf9f; }
  55% { background: #3a3431; opacity: 1; }
  to { background: #2a2624; opacity: 0; transform: rotateY(-180deg) scaleX(1.33); }
}

@media (prefers-reduced-motion: reduce), (max-width: 900px) {
  .turning-leaf { display: none; }
}

@media (max-width: 900px) {
  .notes [role="tablist"] { margin-inline: 0.8rem; }
  .sheet { flex: none; overflow: clip visible; padding: 0.8rem; }
  .sheet-footer { position: sticky; bottom: 0; padding: 0.6rem 0.8rem; background: var(--paper); }

  /* The bar lies over the sheet, so whatever is scrolled to has to stop short of it. */
  html:has(.sheet-footer) { scroll-padding-bottom: 5rem; }

  .desk { height: auto; padding: 0 0.3rem 1rem; }
  .masthead p { flex-basis: 100%; order: 1; }
  .book { display: block; padding: 5px; perspective: none; }
  .photos { padding: 1rem 0.7rem; background: #2a2624; }
  .notes { background: var(--paper); }
}
