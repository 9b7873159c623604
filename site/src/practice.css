.offer { margin-left: auto; color: var(--ink); text-decoration: underline; }

.practice {
  display: grid;
  grid-template-columns: 5rem 1fr auto;
  align-items: center;
  gap: 0 0.9rem;
  padding: 0.3rem 0.8rem;
  border-radius: 10px;
  background: #ece5d5;
}

.feel { margin: 0; font: 1.1rem / 1.3 var(--font-serif); }

@media (max-width: 44rem) {
  .offer { margin-left: 0; }
  .practice { grid-template-columns: 4.5rem 1fr; padding-top: 0.6rem; }
  .practice button { grid-column: 2; justify-self: end; }
  .feel { font-size: 1rem; }
}
