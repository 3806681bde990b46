#close-up { display: grid; grid-template-columns: minmax(7rem, 33%) 1fr; gap: 1rem; align-items: start; scroll-margin: 1rem; }
svg { width: 100%; border: 6px solid var(--print); background: #d9ccb0; box-shadow: 0 2px 6px #0006; rotate: -1.5deg; }
#close-up h3 { margin: 0.5rem 0 0.2rem; color: var(--faint-ink); font-size: 0.72rem; letter-spacing: 0.09em; text-transform: uppercase; }

.features { display: flex; flex-wrap: wrap; gap: 0.3rem; }
.features button {
  width: auto;
  padding: 0.15rem 0.6rem;
  border: 1px solid #a8946f;
  border-radius: 1rem;
  background: var(--print);
  font-size: 0.9rem;
  cursor: pointer;
}
.features button:disabled { border-color: var(--rule); background: none; opacity: 1; cursor: default; }
.features button[aria-pressed="true"] { border-color: var(--primary); background: var(--primary); color: white; }
