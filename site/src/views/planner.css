.home { position: relative; }
.home :global(ul) { gap: 0; min-height: 2.2rem; }
.home :global(li) { gap: 0.2rem; padding: 0.4rem 0; border: 0; background: none; box-shadow: none; }

/* This lies over the empty list, which has to take the drop. */
.vacant { position: absolute; bottom: 0.5rem; pointer-events: none; }
