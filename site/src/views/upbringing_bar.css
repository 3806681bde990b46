.bar { display: flex; gap: 2px; height: 6px; margin-top: 0.2rem; }
.bar span { border-radius: 3px; background: var(--tone); transition: flex-grow 300ms; }
.shares { display: flex; flex-wrap: wrap; gap: 0 0.7rem; margin: 0; font-size: 0.82rem; }
