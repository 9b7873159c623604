footer {
  margin-top: auto;
  padding: 0.6rem 0.9rem;
  border-top: 1px solid var(--rule);
  font-size: 0.9rem;
}

footer p { margin: 0; }
.short { color: var(--missing); }

.complete {
  display: flex;
  align-items: center;
  gap: 0.3rem;
  color: var(--complete);
  font-weight: 700;
}

[data-status=missing] { color: var(--missing); }

.copy { position: relative; }
.copy p { position: absolute; margin: 0; font-size: 0.85rem; font-weight: 700; white-space: nowrap; }
