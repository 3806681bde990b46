.hint { margin-top: 0.5rem; }

.lifetime { display: grid; grid-template-columns: repeat(auto-fill, minmax(4.2rem, 1fr)); gap: 0.6rem; margin-top: 0.6rem; }
.lifetime button { display: block; font-style: italic; text-align: center; cursor: pointer; }
.lifetime [aria-pressed="true"] { background: none; color: var(--primary); font-weight: bold; }
