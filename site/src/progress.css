aside { padding: 0.6rem 0 0 1.75rem; border-left: 1px solid var(--rule); gap: 1.75rem; }
small { display: block; }

.length {
  margin: 0;
  font-size: 2.1rem;
  font-weight: 800;
  letter-spacing: -0.03em;
  line-height: 1.25;
}

figure { margin: 1rem 0 0; }
figcaption { margin-top: 0.2rem; color: var(--pencil); font-size: 0.75rem; }

.chart {
  display: flex;
  align-items: end;
  gap: 1px;
  height: 3.5rem;
  border-bottom: 1px solid var(--rule);
}

.chart.dense { gap: 0; } /* Gaps would leave no room for the bars. */
.bar { flex: 0 1 0.8rem; min-height: 2px; background: var(--ink); }
.bar:last-child { background: #cf6f48; }

.crated { max-height: 20.5rem; overflow-y: auto; outline: none; }

.crated li {
  display: grid;
  grid-template-columns: 2.75rem 1fr auto;
  align-items: center;
  gap: 0.4rem;
  padding-block: 0.2rem;
  border-bottom: 1px solid var(--rule);
  line-height: 1.2;
}

.crated .piece-name { font-size: 1.15rem; }
.crated small { font-size: 0.75rem; }

@media (max-width: 64rem) {
  aside { padding: 1.25rem 0 0; border-top: 1px solid var(--rule); border-left: 0; }
}
