header { display: flex; gap: 1.2rem; align-items: center; margin-bottom: 0.6rem; }
h2 { margin: 0; color: inherit; font-size: 2.6rem; font-style: italic; font-weight: normal; line-height: 1; }
header p { margin: 0; font-style: italic; line-height: 1.3; }
header strong { display: block; color: var(--gold); font-weight: normal; }

.prints { columns: 14rem 2; column-gap: 1.8rem; }

.news { columns: 16rem; margin: 0.2rem 0 0; padding: 0.7rem 0 0; border-top: 1px solid #ffffff22; list-style: none; }
.news li { margin: 0 0 0.2rem; color: #cfc3ac; font-size: 0.92rem; font-style: italic; line-height: 1.3; break-inside: avoid; }
