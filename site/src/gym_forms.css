/* Only the fields scroll, so that Save and the reason for a refusal are always in sight. */
:global(dialog.entry) {
  width: min(36rem, 100% - 1rem);
  max-width: none;
  max-height: none;
  padding: 0;
}

form {
  display: flex;
  flex-direction: column;
  gap: 0;
  max-width: none;
  max-height: calc(100dvh - 1.25rem);
}

header {
  display: flex;
  align-items: center;
  justify-content: space-between;
  gap: 0.6rem;
  padding: 0.6rem 1rem;
  border-bottom: 2px solid var(--ink);
}

h3 { margin: 0; font-size: 1.1rem; font-weight: 800; line-height: 1.15; }
button.small { color: var(--missing); }

.fields {
  display: grid;
  grid-template-columns: minmax(0, 1fr);
  gap: 0.65rem;
  padding: 0.8rem 1rem;
  overflow-y: auto;
}

.alert { flex: none; max-height: 25dvh; margin: 0; border-radius: 0; overflow-y: auto; }
footer { justify-content: end; margin: 0; padding: 0.6rem 1rem; border-top: 1px solid var(--rule); }

.pair { display: flex; gap: 0.6rem; }
.pair label { flex: 1; min-width: 0; }
.pair label + label { flex: 0 0 5.5rem; }

fieldset { display: flex; flex-flow: row wrap; gap: 0.35rem; min-width: 0; margin: 0; padding: 0; border: 0; }
legend { margin: 0; padding: 0 0 0.2rem; }

fieldset label {
  align-items: center;
  padding: 0.35rem 0.5rem;
  border: 1px solid var(--rule);
  border-radius: 6px;
  cursor: pointer;
}

fieldset label:has(:checked) { border-color: var(--ink); background: var(--paper); }
fieldset input { margin: 0; }

.hinted { display: grid; grid-template-columns: repeat(2, minmax(0, 1fr)); }
.hinted label { line-height: 1.2; }
.hinted small { display: block; color: var(--pencil); font-size: 0.8rem; font-weight: 400; }
