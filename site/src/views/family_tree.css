#tree { display: flex; flex-direction: column; grid-column: 1 / -1; min-height: 0; outline: none; background: var(--paper); color: var(--ink); }

header { display: flex; flex-wrap: wrap; gap: 0.2rem 1.4rem; align-items: center; padding: 0.5rem 1.2rem; border-bottom: 1px solid var(--rule); }
h2 { margin: 0; font-size: 1.45rem; font-weight: normal; }
header button { border: 1px solid #a8946f; background: var(--print); }

.key { display: flex; flex: 1; flex-wrap: wrap; gap: 0 0.9rem; justify-content: end; margin: 0; padding: 0; font-size: 0.85rem; list-style: none; }
.key li { display: flex; gap: 0.35rem; align-items: center; margin: 0; }
.sample { width: 1.4rem; border-top: 2px solid var(--faint-ink); }
.sample-partners { border-top: 5px double var(--faint-ink); }
.sample-adoption { border-top-style: dashed; }
.sample-thread { height: 0.6rem; margin-top: 0.3rem; border-top: 3px solid var(--thread); border-radius: 50% 50% 0 0 / 100% 100% 0 0; }

/* It's never taller than the screen, or showing the close-up could push whoever is chosen off it. */
.spread { display: flex; flex: 1; min-height: 0; max-height: calc(100dvh - 1rem); }
#chosen { flex: none; width: 25rem; overflow-y: auto; padding: 1rem; border-left: 1px solid var(--rule); outline-offset: -2px; }
#chosen :global(#close-up) { grid-template-columns: min(11vw + 3rem, 9.5rem) 1fr; }
.raised { margin: 0.6rem 0 0; line-height: 1.3; }
#reach-title { scroll-margin-bottom: 4rem; }
#reach ul { columns: 9rem; margin: 0; padding: 0; list-style: none; }
#reach li { margin: 0; }

@media (max-width: 900px) {
  /* That leaves room for the years above it. */
  #tree { height: calc(100dvh - 3.5rem); min-height: 30rem; }
  header { justify-content: space-between; padding-inline: 0.6rem; }
  h2 { font-size: 1.2rem; }
  header p, .key { flex-basis: 100%; order: 1; justify-content: start; font-size: 0.8rem; }
  .key { column-gap: 0.6rem; }
  .spread { flex-direction: column; }

  /* Its height is fixed, since it would otherwise grow over whoever is chosen. */
  #chosen { width: auto; height: 50%; padding: 0.7rem; border-top: 1px solid var(--rule); border-left: 0; }
}

/* A phone that's held sideways has no height to share, so the close-up stays at the side. */
@media (max-width: 900px) and (max-height: 30rem) and (orientation: landscape) {
  #tree { height: 100dvh; min-height: 0; }
  .spread { flex-direction: row; }
  #chosen { width: 50%; height: auto; border-top: 0; border-left: 1px solid var(--rule); }
}
