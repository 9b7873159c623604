.trail {
  display: flex;
  flex-wrap: wrap;
  align-items: center;
  gap: 0.4rem;
  min-height: 2.25rem;
}

.reply {
  max-width: 100%;
  border: 1px solid var(--pencil);
  border-radius: 2rem;
  background: var(--sheet);
  box-shadow: none;
}

.reply span { overflow: hidden; text-overflow: ellipsis; }
.reply:hover { text-decoration: line-through; }

.sorting { display: grid; grid-template-columns: minmax(0, 1fr) 17rem; gap: 1.75rem; }

@media (max-width: 64rem) {
  .sorting { grid-template-columns: minmax(0, 1fr); }
}

@media (max-width: 44rem) {
  .sorting :global(.spaced:not(aside)) { gap: 0.75rem; }
}
