header { display: flex; gap: 1.2rem; align-items: center; margin-bottom: 1rem; }
h2 { margin: 0; color: inherit; font-size: 2.6rem; font-style: italic; font-weight: normal; line-height: 1; }
header p { margin: 0; font-style: italic; line-height: 1.3; }
header strong { display: block; color: var(--gold); font-weight: normal; }

.prints {
  container-type: inline-size;
  display: flex;
  flex-wrap: wrap;
  gap: 1.2rem 1.6rem;
  align-items: center;
  justify-content: center;
}

.news { columns: 16rem; margin: 1rem 0 0; padding: 0.7rem 0 0; border-top: 1px solid #ffffff22; list-style: none; }
.news li { margin: 0 0 0.2rem; color: #cfc3ac; font-size: 0.92rem; font-style: italic; line-height: 1.3; break-inside: avoid; }
