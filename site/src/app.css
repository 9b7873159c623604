.page { max-width: 82rem; margin: 0 auto; padding: 0 clamp(1rem, 3vw, 2.5rem) 5rem; }

header {
  display: flex;
  flex-wrap: wrap;
  align-items: center;
  justify-content: space-between;
  gap: 0.25rem 2rem;
  padding-block: 0.9rem 0.6rem;
  border-bottom: 3px solid var(--ink);
}

h1 { margin: 0; font: italic 400 1.65rem / 1.2 var(--font-serif); }
main { padding-top: 1rem; }
.total { margin: 0; color: var(--pencil); font-variant-numeric: tabular-nums; }
.total b { color: var(--ink); font-size: 1.25rem; }
