.home { position: relative; margin-top: 0.9rem; }

h3 {
  margin: 0 0 0.2rem;
  border-bottom: 1px solid var(--rule);
  color: var(--primary);
  font-size: 1.05rem;
  font-style: italic;
  font-weight: normal;
}

.home :global(ul) { gap: 0; min-height: 2.2rem; }
.home :global(li) { gap: 0.2rem; padding: 0.3rem 0; border: 0; background: none; box-shadow: none; }

/* This lies over the empty list, which has to take the drop. */
.vacant { position: absolute; bottom: 0.5rem; pointer-events: none; }
