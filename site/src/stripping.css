.piece {
  position: relative;
  display: block;
  padding: 0.5rem 0.2rem 0.2rem;
  border-radius: 6px;
  font-size: inherit;
  cursor: pointer;
}

.piece:hover { background: var(--paper); }
.piece input { position: absolute; top: 0.15rem; left: 0.15rem; z-index: 1; margin: 0; }
.elsewhere :global(svg) { filter: grayscale(0.7); opacity: 0.35; }
button { max-width: 100%; }
button small { flex: none; color: var(--pencil); font-weight: 400; }
.color-first { justify-self: start; align-items: center; font-size: 1.15rem; font-weight: 700; }
