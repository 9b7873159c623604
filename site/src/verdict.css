.verdict { display: grid; grid-template-columns: minmax(0, 2fr) minmax(0, 3fr); gap: 1.5rem 2rem; }

.specimen {
  display: grid;
  place-items: center;
  padding: 0.5rem;
  border: 1px solid var(--rule);
  border-radius: 10px;
  background: radial-gradient(var(--rule) 2px, transparent 2.5px) center / 3rem 3rem, var(--sheet);
}

.specimen :global(svg) { animation: land 0.35s ease-out; }

@keyframes land { from { scale: 0.7; rotate: -12deg; opacity: 0; } }

.address {
  display: flex;
  gap: 0;
  margin: 0;
  border: 2px solid var(--ink);
  border-radius: 10px;
  overflow: hidden;
}

.address div { padding: 0.7rem 1.2rem; }
.address div:first-child { flex: 1; min-width: 0; background: var(--sheet); }

.address div:last-child {
  flex: none;
  min-width: 30%;
  background: var(--ink);
  color: var(--sheet);
  --pencil: var(--rule);
}

.address dd {
  margin: 0;
  font-size: clamp(2rem, 4vw, 3.25rem);
  font-weight: 800;
  letter-spacing: -0.03em;
  line-height: 1.1;
}

.wordy :is(.headline, dd) { font-size: clamp(1.5rem, 3vw, 2.25rem); }

.notice { margin: 0; padding: 0.6rem 0.9rem; border-radius: 6px; background: #fbe9b7; }

/* It lies in the gap above the buttons, so that it moves none, and no finger hides it. */
.buttons { position: relative; }

.too-quick {
  position: absolute;
  bottom: calc(100% + 0.15rem);
  margin: 0;
  color: var(--missing);
  font-size: 0.95rem;
  font-weight: 700;
  line-height: 1;
  white-space: nowrap;
}

@media (max-width: 44rem) {
  .buttons { margin-top: 0.35rem; }
  .verdict { grid-template-columns: minmax(0, 1fr); gap: 1rem; }
  button.big { flex: 1; padding-inline: 0.6rem; }
  .specimen :global(svg.picture) { max-width: min(10rem, 16vh); }
}
