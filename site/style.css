@import "stet/look";

@palette { color: #0d7268; gray: warm }

/* The dark colors are in a media query, since light-dark() would move the page tests to Chromium. */
:root {
  --font-heading: "Iowan Old Style", Charter, Georgia, "Liberation Serif", serif;
  --panel-radius: 12px;
  --paper: #f5f1e8;
  --queue: #bf3325;
  --first-bank: #0d8276;
  --second-bank: #7a55c0;
  --travel: #3f6fa3;
  --doors: #e09a1b;
  --boarding: #c2558b;
  --bank: var(--first-bank);
}

@media screen and (prefers-color-scheme: dark) {
  :root {
    --paper: #121110;
    --queue: #ff8a7a;
    --first-bank: #45c4b5;
    --second-bank: #b79cf0;
    --travel: #7aa9dd;
    --doors: #f0b84f;
    --boarding: #e98ab8;
  }
}

/* A plan's second bank is the even floors or the high zone. */
.second { --bank: var(--second-bank) }

.part-travel { --part: var(--travel) }
.part-doors { --part: var(--doors) }
.part-boarding { --part: var(--boarding) }

body { background: var(--paper) }

.page {
  display: grid;
  grid-template-columns: 18.5rem minmax(0, 1fr);
  align-items: start;
  gap: 1.1rem 1.5rem;
  max-width: 86rem;
  margin: auto;
  padding: 1.1rem 1.5rem 4rem;
}

main { display: grid; grid-template-columns: minmax(0, 1fr); gap: 1.1rem }

.panel {
  display: grid;
  grid-template-columns: minmax(0, 1fr);
  gap: 0.9rem;
  padding: 1.1rem 1.25rem;
  border: 1px solid var(--border);
  border-radius: var(--panel-radius);
  background: var(--card);
}

.panel h2 { margin: 0; font: 700 1.4rem/1.2 var(--font-heading) }
.panel > header p { margin: 0.15rem 0 0; color: var(--muted-foreground) }

.legend { display: flex; flex-wrap: wrap; gap: 0.2rem 1rem; margin: 0; padding: 0; font-size: 0.85rem }
.legend li { display: flex; align-items: center; gap: 0.35rem; margin: 0 }
.legend li::before { content: ""; width: 0.75rem; height: 0.75rem; border-radius: 3px; background: var(--part) }

.note { margin: 0; color: var(--muted-foreground); font-size: 0.8rem }

.masthead { grid-column: 1 / -1; display: flex; align-items: center; gap: 0.9rem }
.masthead h1 { margin: 0; font-size: 1.75rem; line-height: 1.1 }
.masthead p { margin: 0.1rem 0 0; color: var(--muted-foreground) }

/* The lamp over a landing's doors. */
.indicator {
  display: grid;
  flex: none;
  place-items: center;
  width: 3rem;
  height: 3rem;
  border: 3px solid #a9a397;
  border-radius: 10px;
  background: #211d19;
  color: #ffb347;
  font-size: 1.3rem;
  text-shadow: 0 0 10px #ff9500;
}

/* In one column, the answer comes first, with the entries that change it just below. */
@media screen and (width < 60rem) {
  .page { grid-template-columns: minmax(0, 1fr); padding-inline: 0.75rem }
  main { display: contents }
  .masthead, #verdict, main > .empty { order: -1 }
  .masthead h1 { font-size: 1.45rem }
  .panel { padding-inline: 0.9rem }
}

@media print {
  /* The charts are drawn with backgrounds, which a browser would leave out. */
  :root, body { background: none; print-color-adjust: exact }

  /* Each part goes whole below the last. A grid that's split between sheets prints over itself. */
  .page, main, .panel { display: block }
  .page { padding: 0 2px }
  .panel { padding: 0.8rem }
  .page :is(aside, main > *, .panel > * + *) { margin-top: 0.9rem }
  aside, section, tr { break-inside: avoid }
  .panel > header { break-after: avoid }

  /* The look covers the page to print a dialog, but what's covered would still take up blank sheets. */
  .page:has(dialog) :not(:has(dialog), dialog, dialog *) { display: none }
}
