.page { max-width: 82rem; margin: 0 auto; padding: 0 var(--page-margin) 5rem; }

header {
  display: flex;
  flex-wrap: wrap;
  align-items: center;
  gap: 0 2.5rem;
  padding-block: 0.8rem 0.5rem;
  border-bottom: 3px solid var(--ink);
}

h1 { margin: 0; font: italic 400 1.65rem / 1.2 var(--font-serif); }
header :global([role=tablist]) { gap: 0.15rem; margin: 0; border: 0; box-shadow: none; }

header :global([role=tab]) {
  height: 2.4rem;
  margin: 0;
  padding: 0 0.8rem;
  border: 0;
  border-radius: 6px;
  box-shadow: none;
  color: var(--ink);
  font-weight: 700;
}

header :global([role=tab][aria-selected=true]) { background: var(--ink); color: var(--sheet); }
.alert { margin-top: 1rem; }
.total { margin: 0 0 0 auto; color: var(--pencil); font-variant-numeric: tabular-nums; }
.total b { color: var(--ink); font-size: 1.25em; }
main :global([role=tabpanel]) { margin: 0; padding: 1rem 0 0; outline: none; }
main :global(*) { scroll-margin-top: 0.75rem; }

.unsaved {
  flex: 100%;
  order: 3;
  margin: 0.25rem 0 0;
  padding: 0.3rem 0.7rem;
  border-radius: 6px;
  background: var(--missing);
  color: var(--sheet);
}

/* The header stays put while it warns, since a change can be made far down a screen. */
header:has(.unsaved) { position: sticky; top: 0; z-index: 1; background: var(--paper); }
header:has(.unsaved) + main :global(*) { scroll-margin-top: 15rem; }

/* The toast covers the title. The header stays put, so that no tab can scroll under the toast. */
@media screen and (max-width: 64rem) {
  header {
    position: sticky;
    top: 0;
    z-index: 1;
    gap: 0.15rem 1rem;
    margin-inline: calc(-1 * var(--page-margin));
    padding: var(--toast-top) var(--page-margin) 0.25rem;
    background: var(--paper);
  }

  h1 { flex: 0 1 var(--toast-width); line-height: var(--toast-height); }
  header :global([role=tablist]) { order: 1; width: 100%; }
  main :global(*) { scroll-margin-top: 12rem; } /* This clears the header at its tallest. */
}

/* In a window that's zoomed far in, it would leave no room for the key. */
@media (max-height: 300px) {
  header, header:has(.unsaved) { position: static; }
}

@media (max-width: 44rem) {
  h1 { font-size: 1.3rem; }
  .total { margin: 0; font-size: 0.85rem; }
  main :global([role=tabpanel]) { padding-top: 0.5rem; }
  header :global([role=tab]) { flex: auto; padding: 0 0.4rem; }

  /* On one line, it leaves "Can't tell" in sight. */
  .unsaved {
    margin: 0 calc(-1 * var(--page-margin)) -0.25rem;
    padding: 0.15rem 0;
    border-radius: 0;
    font-size: 0.8rem;
    line-height: 1.2;
    text-align: center;
  }
}

@media print {
  /* Room at the foot that doesn't fit would take a whole paper key with it to the next sheet. */
  .page { padding-bottom: 0; }

  /* This is for the mark in practice.css. Room at each sheet's top wouldn't do, since Chromium
     lets a tall crate spill into it. */
  .page.practicing { padding-inline: 6rem 0; }

  header:has(.unsaved) { position: static; }
  .unsaved { display: none; }
}
