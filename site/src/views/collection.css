ul { margin: 0; padding: 0; list-style: none; }
li { display: flex; gap: 1rem; align-items: center; margin: 0.6rem 0 0; }

.keepsake { flex: none; width: 3rem; }
button.keepsake { cursor: pointer; }

.missing {
  display: grid;
  place-items: center;
  aspect-ratio: 0.8;
  border: 1px dashed #a8946f;
  border-radius: 50%;
  color: var(--faint-ink);
}
