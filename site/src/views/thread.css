ol { margin: 0.7rem 0; padding: 0; list-style: none; }

li {
  display: flex;
  gap: 1rem;
  align-items: center;
  margin: 0;
  animation: arrive 350ms ease-out backwards;
}

/* The thread runs behind each portrait to the next. */
li:not(:last-child) {
  padding-bottom: 1.1rem;
  background: linear-gradient(var(--thread) 0 0) calc(2.2rem - 1px) 0 / 2px 100% no-repeat;
}

li :global(.cameo) { width: 4.4rem; }
li p { margin: 0; line-height: 1.3; }

@keyframes arrive {
  from { opacity: 0; translate: 0 -0.8rem; }
}

@media (prefers-reduced-motion: reduce) {
  li { animation: none; }
}

button { margin-top: 0.4rem; border: 1px solid #a8946f; background: var(--print); }
