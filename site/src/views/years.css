nav { display: flex; min-width: 0; padding: 0 0.5rem; }
.years { display: flex; flex: 1; gap: 2px; overflow-x: auto; scrollbar-width: none; }

button { color: var(--chalk); text-align: center; cursor: pointer; }
button:disabled { opacity: 0.35; cursor: default; }
button:focus-visible { outline: 2px solid var(--gold); outline-offset: -2px; }
.step { flex: none; width: 1.8rem; }

.year {
  flex: 1 0 auto;
  width: auto;
  padding: 0.35rem 0.3rem;
  border-radius: 5px 5px 0 0;
  background: #ffffff14;
  font-size: 0.8rem;
}
.year.reunion { box-shadow: inset 0 3px var(--gold); }
.year:enabled:hover { background: #ffffff30; }
.year[aria-current="page"]:enabled { background: var(--paper); color: var(--ink); }

@media (max-width: 900px) {
  .year { padding: 0.6rem; }
}
