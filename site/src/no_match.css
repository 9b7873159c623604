.near-matches {
  display: grid;
  grid-template-columns: repeat(auto-fill, minmax(16rem, 1fr));
  gap: 0.7rem;
}

.near-match {
  display: grid;
  grid-template-columns: 6.5rem 1fr;
  align-items: center;
  gap: 0.5rem;
  padding: 0.8rem;
  border: 2px solid var(--ink);
  border-radius: 10px;
  background: var(--sheet);
  text-align: start;
  white-space: normal;
}

.near-match:hover { box-shadow: 0 4px 0 var(--ink); }
.about { display: grid; gap: 0.2rem; }
.piece-name { font-size: 1.6rem; line-height: 1.1; }

.beyond {
  display: grid;
  justify-items: start;
  gap: 0.8rem;
  padding-top: 1.25rem;
  border-top: 1px solid var(--rule);
}
