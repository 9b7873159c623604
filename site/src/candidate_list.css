section {
  --tile: min(4.4rem, 20%);
  padding-top: 0.9rem;
  border-top: 1px solid var(--rule);
  font-size: 0.85rem;
}

section.some { --tile: min(5.75rem, 25%); font-size: 1rem; }
section.addressed { --tile: min(7.5rem, 33.3%); }
section.few { --tile: min(9.5rem, 33.3%); font-size: 1.2rem; }

ul { display: flex; flex-wrap: wrap; align-items: start; }

li {
  width: var(--tile);
  overflow: hidden;
  text-align: center;
  transition: width 0.4s 0.15s, opacity 0.2s, visibility 0.55s;
}

.ruled-out { width: 0; opacity: 0; white-space: nowrap; visibility: hidden; pointer-events: none; }

/* Hundreds of pictures would hold up the next question, so only those in sight are drawn. */
.crowd li { transition: none; }
.crowd .ruled-out { display: none; }
.crowd :global(.picture) { content-visibility: auto; aspect-ratio: 1; }

li small { display: block; font-size: 0.8rem; line-height: 1.2; }

li button {
  display: block;
  width: 100%;
  padding: 0 0.1rem;
  border-radius: 10px;
  font-size: inherit;
  text-align: center;
  white-space: inherit;
  outline-offset: -2px;
}

li button:hover { background: var(--sheet); }

header {
  display: flex;
  flex-wrap: wrap;
  align-items: baseline;
  justify-content: space-between;
  gap: 0 1rem;
  margin-bottom: 0.5rem;
}

.legend { margin: 0.9rem 0 0; font-size: 0.8rem; }
