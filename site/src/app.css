.page { max-width: 82rem; margin: 0 auto; padding: 0 clamp(1rem, 3vw, 2.5rem) 5rem; }

header {
  display: flex;
  flex-wrap: wrap;
  align-items: center;
  gap: 0 2.5rem;
  padding-block: 0.8rem 0.5rem;
  border-bottom: 3px solid var(--ink);
}

h1 { margin: 0; font: italic 400 1.65rem / 1.2 var(--font-serif); }
header :global([role=tablist]) { gap: 0.15rem; margin: 0; border: 0; box-shadow: none; }

header :global([role=tab]) {
  height: 2.4rem;
  margin: 0;
  padding: 0 0.8rem;
  border: 0;
  border-radius: 6px;
  box-shadow: none;
  color: var(--ink);
  font-weight: 700;
}

header :global([role=tab][aria-selected=true]) { background: var(--ink); color: var(--sheet); }
.alert { margin-top: 1rem; }
.total { margin: 0 0 0 auto; color: var(--pencil); font-variant-numeric: tabular-nums; }
.total b { color: var(--ink); font-size: 1.25em; }
main :global([role=tabpanel]) { margin: 0; padding: 1rem 0 0; outline: none; }

@media (max-width: 44rem) {
  header { gap: 0.15rem 1rem; padding-top: 0.5rem; }
  h1 { font-size: 1.3rem; }
  .total { margin: 0; font-size: 0.85rem; }
  header :global([role=tablist]) { order: 1; width: 100%; }
  header :global([role=tab]) { flex: auto; padding: 0 0.4rem; }
}
