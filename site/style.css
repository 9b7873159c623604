@import "stet/look";

/* The page is a field guide: black ink on warm paper, with the color left to the holds. */
@palette { color: #1c1915; gray: warm; buttons: ink }

:root {
  color-scheme: light;
  --paper: #f7f3ea;
  --sheet: #fffdf8;
  --ink: #000;
  --pencil: #625c51;
  --rule: #d9d2c2;
  --missing: #b5371b;
  --complete: #1f6b3d;
  --background: var(--paper);
  --radius: 6px;
  --page-margin: clamp(1rem, 3vw, 2.5rem);
  --toast-top: 0.25rem;
  --toast-width: 22rem;
  --toast-height: 2.5rem;
  --font-size: 16px;
  --font-sans: "Helvetica Neue", Helvetica, Arial, sans-serif;
  --font-heading: var(--font-sans);
  --font-serif: "Iowan Old Style", Georgia, "Times New Roman", serif;
}

body { background: var(--paper); color: var(--ink); }

/* A name can be one word of 24 wide letters. */
main, dialog, .toast { overflow-wrap: anywhere; }

button { touch-action: manipulation; }

.headline {
  margin: 0;
  color: var(--ink);
  font-size: clamp(2.4rem, 5.3vw, 4.6rem);
  font-weight: 800;
  letter-spacing: -0.03em;
  line-height: 1;
  text-wrap: balance;
  outline: none;
}

.caption {
  margin: 0;
  color: var(--pencil);
  font-size: 0.78rem;
  font-weight: 700;
  letter-spacing: 0.09em;
  text-transform: uppercase;
}

.lede { max-width: 44rem; margin: 0; font: clamp(1.05rem, 2vw, 1.25rem) / 1.4 var(--font-serif); }
.piece-name { font-family: var(--font-serif); font-style: italic; font-weight: 400; }
.bare { margin: 0; padding: 0; list-style: none; }
.bare > li { margin: 0; }

.spaced {
  display: grid;
  grid-template-columns: minmax(0, 1fr);
  gap: 1.25rem;
  align-content: start;
}

.buttons { display: flex; flex-wrap: wrap; align-items: center; gap: 0.6rem; }

.screen { padding-top: 1.25rem; }

.intro {
  display: flex;
  flex-wrap: wrap;
  align-items: center;
  justify-content: space-between;
  gap: 1rem;
}

/* A set is drawn as an open crate, with a label on its front. */
.sets {
  display: grid;
  grid-template-columns: repeat(auto-fill, minmax(min(18rem, 100%), 1fr));
  gap: 1rem;
}

.set {
  display: flex;
  flex-direction: column;
  overflow: hidden;
  border: 2px solid var(--ink);
  border-radius: 10px;
  background: var(--sheet);
  break-inside: avoid;
}

.set header {
  display: flex;
  align-items: center;
  gap: 0.6rem;
  padding-right: 0.7rem;
  border-bottom: 2px solid var(--ink);
  white-space: nowrap;
}

.set h3 { flex: 1; margin: 0; font-size: 1.1rem; font-weight: 800; white-space: normal; }
.set .count { color: var(--pencil); font-size: 0.85rem; }

.set .traits {
  display: flex;
  flex-wrap: wrap;
  gap: 0 1rem;
  margin: 0;
  padding: 0.6rem 0.9rem 0;
  font-size: 0.9rem;
}

.crate-number {
  align-self: stretch;
  align-content: center;
  padding: 0.65rem 0.7rem;
  background: var(--ink);
  color: var(--sheet);
  font-weight: 700;
}

.set .pieces {
  display: grid;
  grid-template-columns: repeat(4, minmax(0, 1fr));
  padding: 0.6rem;
  text-align: center;
  font-size: 0.9rem;
}

button.big {
  height: auto;
  min-height: 3.25rem;
  padding: 0.5rem 1.4rem;
  border: 2px solid var(--ink);
  font-size: 1.15rem;
  font-weight: 700;
  white-space: normal;
}

button.big:not(.primary, :hover) { background: var(--sheet); }

/* Where there's likely to be a keyboard, a button shows its key. A toast shows its own. */
@media (min-width: 44rem) and (not (pointer: coarse)) {
  [aria-keyshortcuts]::after {
    content: attr(aria-keyshortcuts) / "";
    width: 1.35rem;
    border: 1px solid;
    border-radius: 4px;
    font: 400 0.75rem / 1.25rem var(--font-sans);
    text-align: center;
    opacity: 0.65;
  }

  .toast [aria-keyshortcuts]::after { content: none; }
}

/* Only the newest toast shows. A stack would outgrow its place, and move an Undo as it shrank. */
.toast ~ .toast { display: none; }

.toast {
  gap: 0.4rem;
  min-height: var(--toast-height);
  padding: 0.15rem 0.4rem 0.15rem 0.7rem;
  font-size: 0.9rem;
  line-height: 1.1;
}

/* It keeps to the width of the sidebar. */
.toasts { width: 17.5rem; }

/* With no sidebar, it covers the page's title, where app.css keeps room for it. */
@media (max-width: 64rem) {
  .toasts {
    --toasts-inset: var(--toast-top) auto auto var(--page-margin);
    width: min(var(--toast-width), 100% - 2 * var(--page-margin));
  }

  .toast { margin: 0; box-shadow: none; border-color: var(--ink); animation: none; }

  /* Three lines of this fit where two of the usual size do. */
  .long-names .toast { padding-block: 0; font-size: 0.75rem; line-height: 1; }
}

@media print {
  :root { --paper: #fff; }
  button.big, [role=tablist] { display: none; }
}

@media (prefers-reduced-motion: reduce) {
  * { animation: none !important; transition: none !important; }
}
