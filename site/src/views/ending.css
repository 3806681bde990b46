.ending { display: grid; gap: 0.8rem; place-content: safe center; justify-items: center; text-align: center; }
.ending h2 { font-size: 2rem; font-style: italic; }
p { max-width: 26rem; margin: 0; }

.locket {
  width: 14rem;
  overflow: hidden;
  border: 9px double #a17c34;
  border-radius: 50%;
  background: var(--gold);
  box-shadow: 0 4px 14px #0006;
}
