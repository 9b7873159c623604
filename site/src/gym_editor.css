.screen { outline: none; }

.pieces button {
  display: block;
  align-self: start;
  padding: 0.2rem;
  border-radius: 6px;
  font-size: inherit;
  text-align: center;
  white-space: normal;
}

.pieces button:hover { background: var(--paper); }
footer { margin-top: auto; padding: 0.6rem; border-top: 1px solid var(--rule); }
