.resident { display: flex; flex: 1; gap: 0.75rem; align-items: flex-start; min-width: 0; }
.resident > :global(.cameo) { width: 2.9rem; }
.details { flex: 1; min-width: 0; }

.heading { display: flex; flex-wrap: wrap; gap: 0 0.5rem; align-items: baseline; }
.name :global(bdi) { font-weight: bolder; }
.relation { flex: 1; min-width: 4rem; font-size: 0.85rem; }
.actions { display: flex; margin-left: auto; }

.moving { color: var(--primary); font-size: 0.85rem; }

.forecast { margin: 0.15rem 0 0; font-size: 0.95rem; }
.baby { margin-top: 0.4rem; }
.pursuit { background: var(--print); font-size: inherit; }

@media (max-width: 1100px) {
  .relation { flex-basis: 100%; order: 1; }
}
