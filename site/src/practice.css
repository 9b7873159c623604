.offer { margin-left: auto; color: var(--ink); text-decoration: underline; }

/* The border is for paper, which leaves out backgrounds. */
.practice-mark {
  display: flex;
  flex: 100%;
  order: 2;
  align-items: center;
  justify-content: space-between;
  margin-top: 0.25rem;
  padding: 0.15rem 0.15rem 0.15rem 0.7rem;
  border: 2px solid var(--ink);
  border-radius: 8px;
  background: #fbdc7d;
}

.practice-mark strong { font-size: 1.15rem; font-weight: 800; }

.practice {
  display: grid;
  grid-template-columns: 5rem 1fr;
  align-items: center;
  gap: 0 0.9rem;
  padding: 0.3rem 0.8rem;
  border-radius: 10px;
  background: #ece5d5;
}

.feel { margin: 0; font: 1.1rem / 1.3 var(--font-serif); }

@media (max-width: 44rem) {
  .offer { margin-left: 0; }
  .practice { grid-template-columns: 4.5rem 1fr; }
  .feel { font-size: 1rem; }
}

@media print {
  /* What's fixed is printed on every sheet. */
  .practice-mark { position: fixed; top: 0.5rem; left: 0; padding: 0.15rem 0.3rem; }
  .practice-mark button { display: none; }
}
