/* --units is the drawing's own width, which keeps a small household's print from being blown up. */
.photograph { width: min(100%, calc(var(--units) * 0.72px)); margin: 0 auto; padding: 0.4rem 0 0.7rem; break-inside: avoid; }
.photograph.large, .photograph:only-child { column-span: all; }
.photograph:only-child { width: min(100%, calc(var(--units) * 1.15px)); }

.print {
  position: relative;
  padding: 9px;
  background: var(--print);
  box-shadow: 0 3px 12px #000a;
  rotate: -1.1deg;
}
.photograph:nth-child(even) .print { rotate: 1.3deg; }
.photograph:only-child .print { rotate: -0.5deg; }

/* The lens darkens the edges. */
.print::before {
  content: "";
  position: absolute;
  inset: 9px;
  box-shadow: inset 0 0 36px #2b150555;
  pointer-events: none;
}

/* Four paper corners hold the print to the page. */
.print::after {
  --corner: #9c7f4e 17px, transparent 17.5px;
  content: "";
  position: absolute;
  inset: -3px;
  background:
    linear-gradient(135deg, var(--corner)), linear-gradient(225deg, var(--corner)),
    linear-gradient(45deg, var(--corner)), linear-gradient(315deg, var(--corner));
  pointer-events: none;
}

svg { display: block; width: 100%; }

figcaption { margin-top: 0.7rem; color: inherit; font-size: 1rem; font-style: italic; text-align: center; }
figcaption strong { color: var(--gold); font-weight: normal; }

.names { display: flex; flex-wrap: wrap; gap: 0 0.85rem; align-items: baseline; justify-content: center; margin: 0; }
.name { width: auto; font: inherit; cursor: pointer; }
.name:hover { text-decoration: underline; }
.name:focus-visible { outline-color: var(--gold); }
.names small { color: var(--gold); }
