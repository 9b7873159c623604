section { animation: arrive 0.25s ease-out; }

@keyframes arrive { from { opacity: 0.3; } }

.answers { display: grid; grid-auto-flow: column; grid-auto-columns: minmax(0, 1fr); gap: 0.7rem; }

.answer {
  display: grid;
  grid-template: "picture key" auto "label label" auto "hint hint" 1fr "leaves leaves" auto / 1fr auto;
  gap: 0.1rem 0.5rem;
  align-items: start;
  padding: 0.8rem 0.9rem;
  border: 2px solid var(--ink);
  border-radius: 10px;
  background: var(--sheet);
  color: var(--ink);
  text-align: start;
  white-space: normal;
  transition: box-shadow 0.12s;
}

@media (hover: hover) {
  .answer:hover { box-shadow: 0 4px 0 var(--ink); }
}

.answer::after { grid-area: key; }
.answer.unsure { border-style: dashed; background: none; }
.answer.unlikely { border-color: var(--rule); background: none; color: var(--pencil); }

strong {
  grid-area: label;
  font-size: 1.35rem;
  font-weight: 800;
  letter-spacing: -0.02em;
  line-height: 1.15;
}

small { grid-area: hint; color: var(--pencil); font-size: 0.85rem; }
.leaves { grid-area: leaves; font-size: 0.85rem; font-weight: 700; }

@media (max-width: 44rem) {
  .answers { grid-auto-flow: row; gap: 0.45rem; }

  .answer::after { display: none; }

  .answer {
    grid-template: "picture label leaves" auto "picture hint leaves" auto / auto 1fr auto;
    align-items: center;
    gap: 0 0.8rem;
    padding: 0.4rem 0.8rem;
  }
}

/* There can be eleven of these, so they're smaller, and wrap. */
.colors { grid-auto-flow: row; grid-template-columns: repeat(auto-fill, minmax(10rem, 1fr)); }
.colors .answer { grid-template: "label key" auto "leaves leaves" auto / 1fr auto; }
.colors strong { display: flex; font-size: 1.15rem; white-space: nowrap; }
.colors :is(small, :global(svg)) { display: none; }

@media (max-width: 44rem) {
  .colors { grid-template-columns: repeat(auto-fill, minmax(8.5rem, 1fr)); }
  .colors .answer { column-gap: 0; }
}
