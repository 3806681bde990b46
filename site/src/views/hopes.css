.hopes { display: flex; flex-wrap: wrap; gap: 0 0.35rem; }

.hopes button {
  display: inline-flex;
  gap: 0.3rem;
  align-items: center;
  width: auto;
  max-width: 100%;
  margin-top: 0.3rem;
  padding: 0.1rem 0.6rem;
  border: 1px dashed #a8946f;
  border-radius: 1rem;
  color: var(--faint-ink);
  font-size: 0.85rem;
  cursor: pointer;
}
.hopes button:enabled:hover { border-style: solid; }
.hopes button:disabled { opacity: 0.45; cursor: default; }
.hopes button[aria-pressed="true"] { border: 1px solid var(--primary); background: #f3d9c9; color: var(--primary); }
