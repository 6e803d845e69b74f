@import "stet/look";

@palette { color: #0d7268; gray: warm }

:root {
  --font-heading: "Iowan Old Style", Charter, Georgia, "Liberation Serif", serif;
  --panel-radius: 12px;
  --paper: light-dark(#f5f1e8, #161514);
  --queue: light-dark(#bf3325, #ff8a7a);
  --bank: light-dark(#0d8276, #45c4b5);
}

/* A plan's second bank, which is the even floors or the high zone. */
.second { --bank: light-dark(#7a55c0, #b79cf0) }

.part-travel { --part: light-dark(#3f6fa3, #7aa9dd) }
.part-doors { --part: light-dark(#e09a1b, #f0b84f) }
.part-boarding { --part: light-dark(#c2558b, #e98ab8) }

body { background: var(--paper) }

.page {
  display: grid;
  grid-template-columns: 18.5rem minmax(0, 1fr);
  align-items: start;
  gap: 1.1rem 1.5rem;
  max-width: 86rem;
  margin: auto;
  padding: 1.1rem 1.5rem 4rem;
}

main { display: grid; grid-template-columns: minmax(0, 1fr); gap: 1.1rem }

.panel {
  display: grid;
  grid-template-columns: minmax(0, 1fr);
  gap: 0.9rem;
  padding: 1.1rem 1.25rem;
  border: 1px solid var(--border);
  border-radius: var(--panel-radius);
  background: var(--card);
}

.panel h2 { margin: 0; font: 700 1.4rem/1.2 var(--font-heading) }
.panel > header p { margin: 0.15rem 0 0; color: var(--muted-foreground) }

.legend { display: flex; flex-wrap: wrap; gap: 0.2rem 1rem; margin: 0; padding: 0; font-size: 0.85rem }
.legend li { display: flex; align-items: center; gap: 0.35rem; margin: 0 }
.legend li::before { content: ""; width: 0.75rem; height: 0.75rem; border-radius: 3px; background: var(--part) }

.note { margin: 0; color: var(--muted-foreground); font-size: 0.8rem }

.masthead { grid-column: 1 / -1; display: flex; align-items: center; gap: 0.9rem }
.masthead h1 { margin: 0; font-size: 1.75rem; line-height: 1.1 }
.masthead p { margin: 0.1rem 0 0; color: var(--muted-foreground) }

/* The lamp over a landing's doors. */
.indicator {
  display: grid;
  flex: none;
  place-items: center;
  width: 3rem;
  height: 3rem;
  border: 3px solid #a9a397;
  border-radius: 10px;
  background: #211d19;
  color: #ffb347;
  font-size: 1.3rem;
  text-shadow: 0 0 10px #ff9500;
}

@media (width < 60rem) {
  .page { grid-template-columns: minmax(0, 1fr); padding-inline: 0.75rem }
}
