.couplets {
  columns: 20rem;
  column-gap: 3rem;
  column-rule: 1px solid var(--rule);
  font-family: var(--font-serif);
}

.couplet { padding-bottom: 1.1rem; break-inside: avoid; }
h3 { margin: 0 0 0.15rem; font-size: 1em; font-weight: 800; }

.lead {
  display: flex;
  align-items: start;
  gap: 0.3em;
  min-height: 1.75em;
  margin: 0;
  padding-left: 1em;
}

.label, .lead > .target { line-height: 1.75; }
.ending { display: flex; align-items: center; gap: 0.3em; line-height: 1.2; break-inside: avoid; }
.lead .ending { justify-content: end; text-align: end; }
.label { display: flex; flex: 1; align-items: baseline; gap: 0.3em; white-space: nowrap; }
.label::after { content: ""; flex: 1; border-bottom: 1px dotted var(--pencil); }
.thumbnail { flex: none; width: 1.75em; }
i { font-weight: 700; }

@media print {
  .spaced { display: block; }
  .couplets { columns: 3; column-gap: 1.2rem; margin-top: 1rem; font-size: 8pt; }
  .couplet { padding-bottom: 0.5rem; }

  /* One that ends on many twins may not fit under the heading, but still has to begin there. */
  .couplet:first-child { break-inside: auto; }
}
