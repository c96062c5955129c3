header {
  display: flex;
  flex-wrap: wrap;
  align-items: stretch;
  row-gap: 0.75rem;
  padding-bottom: 0.75rem;
  border-bottom: 4px double var(--ink);
}

hgroup {
  display: grid;
  grid-template-columns: 3.25rem auto;
  gap: 0 0.75rem;
  align-content: center;
  margin-right: auto;
  padding-right: 1.5rem;
}

svg { grid-row: span 2; }
h1 { font-size: 2rem; line-height: 1; }

hgroup p, label {
  margin: 0;
  color: var(--ink);
  font-size: 0.72rem;
  font-weight: 700;
  letter-spacing: 0.09em;
  text-transform: uppercase;
}

label {
  gap: 0;
  align-content: space-between;
  margin-left: -1px;
  padding: 0.3rem 0.6rem 0.1rem;
  border: 1px solid var(--ink);
}

.crew { flex: 1 1 10rem; max-width: 21rem; }

input, select, .paper-only {
  padding-left: 0;
  border: 0;
  box-shadow: none;
  color: inherit;
  background-color: transparent;
  font: 700 1rem var(--typewriter);
}

.paper-only { padding-block: 0.55rem; letter-spacing: normal; text-transform: none; }

@media (max-width: 72rem) {
  hgroup { width: 100%; justify-content: start; }
  .crew { flex: 1 1 12rem; max-width: none; }
}

@media (max-width: 40rem) {
  header { row-gap: 0; }
  hgroup { margin-bottom: 0.75rem; }
  label { flex: 1; margin-top: -1px; letter-spacing: 0.03em; }
  .crew { flex-basis: 100%; }
  .rig { flex: none; }
}
