@import "stet/look";
@import "./ruled.css";

@palette { color: #1c2f55; gray: warm }

:root {
  --ink: #1c2f55;
  --pencil: #6d6a62;
  --paper: #fcfaf3;
  --grid: #1c2f550f;
  --rule: #1c2f5533;
  --stamp: #b92d26;
  --next: #13714f;
  --amber: #f7cd6b;
  --marker: #ffe770;
  --typewriter: "Courier Prime", "Liberation Mono", Menlo, Consolas, monospace;
  --font-heading: "Iowan Old Style", "Palatino Linotype", Palatino, "Liberation Serif", serif;
  --font-sans: "Helvetica Neue", Arial, "Liberation Sans", sans-serif;
  --radius: 3px;
}

html, body { background: #2f4047; }

.paper {
  max-width: 88rem;
  margin: 0.75rem auto;
  width: calc(100% - 1.5rem);
  padding: 1.1rem 1.5rem 2rem;
  color: var(--ink);
  background: var(--paper);
  box-shadow: 0 2px 18px #0007;
}

.spread {
  display: grid;
  grid-template-columns: minmax(0, 1fr) 21.5rem;
  grid-template-rows: auto 1fr auto;
  gap: 1.25rem 1.5rem;
  align-items: start;
  margin-top: 0.6rem;
}

.spread > aside { grid-row: span 2; }
.spread > :last-child { grid-column: 1 / -1; }

.paper section, .paper aside { display: grid; grid-template-columns: minmax(0, 1fr); gap: 0.5rem; }
.paper aside { gap: 0.9rem; }
.paper p { margin: 0; }

section > header, .buttons { display: flex; flex-wrap: wrap; align-items: center; gap: 0.35rem; }
section > header { justify-content: space-between; }

section > h2, section > header > h2 {
  margin: 0;
  font: 700 0.74rem/1.9rem var(--font-sans);
  letter-spacing: 0.11em;
  text-transform: uppercase;
}

section > h2 { border-bottom: 1px solid var(--ink); }
section h3 { margin: 0; font: italic 700 1rem/1.5 var(--font-heading); }

.headline { font: 700 1.3rem/1.2 var(--font-heading); }
.figure { font-family: var(--typewriter); white-space: nowrap; }
.struck { color: var(--pencil); text-decoration: line-through; }

/* Lines that have words on the left, and a figure or a link on the right. */
.ledger { font-size: 0.82rem; margin: 0; padding: 0; list-style: none; }

.ledger > li {
  display: flex;
  justify-content: space-between;
  align-items: baseline;
  gap: 0.75rem;
  margin: 0;
  padding-block: 0.1rem;
  border-bottom: 1px dotted var(--rule);
}

.ledger > li > :last-child { flex: none; }
.ledger > .total { font-weight: 700; }

.buttons > button:not(.primary, .ghost) {
  border: 1px solid var(--rule);
  color: var(--ink);
  background: #fffb;
}

.buttons > button:not(.primary, .ghost, :disabled):hover { border-color: var(--ink); }

/* The map pans at once to what the keyboard reaches. In a narrow window the slip may cover that. */
.frame .zoomable-picture:has(:focus-visible) { transition: none; }
#map [tabindex] { scroll-margin: 0.5rem; }

dialog { color: var(--ink); background: var(--paper); }
dialog h2 { font: 700 1.5rem var(--font-heading); }

@media screen and (max-width: 60rem) {
  .spread { grid-template: none / minmax(0, 1fr); }
  .paper:has(#slip) { padding-bottom: 40dvh; }
}

@media (max-width: 40rem) {
  .paper { width: 100%; margin: 0; padding-inline: 0.75rem; }
  .buttons > button { padding-inline: 0.35rem; }
}

@media screen {
  .paper .paper-only { display: none; }
}

@media print {
  html { font-size: 75%; print-color-adjust: exact; }
  html, body { background: none; }
  .paper { --paper: white; width: auto; margin: 0; padding: 0; box-shadow: none; }
  .spread { grid-template: none / minmax(0, 1fr); }
  .paper aside { grid-template: auto 1fr / repeat(3, 1fr); align-items: start; break-inside: avoid; }
  #reserves { grid-row: span 2; }
  #reruns { grid-column: span 2; }

  /* The browser would shrink every page to fit whatever ran off one, and cut off the rest. */
  .paper :is(p, li, .crew) { overflow-wrap: anywhere; }
  .frame .zoomable-picture { scale: none !important; translate: none !important; transition: none; }
  .paper .screen-only, .buttons, #slip, .frame button { display: none; }
}
