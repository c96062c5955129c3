svg { display: block; width: 100%; max-width: 24rem; margin-inline: auto; }
.hull { fill: white; stroke: var(--ink); stroke-width: 1.3; }
.oars { fill: var(--ink); }
.oars.open { fill: var(--rule); }
.seat { fill: var(--ink); stroke: var(--ink); }
.seat.open { fill: var(--amber); }

ul {
  display: grid;
  grid-template-columns: 1fr 1fr;
  gap: 0.2rem 1rem;
  margin: 0;
  padding: 0;
  list-style: none;
}

li {
  margin: 0;
  border-bottom: 1px dotted var(--ink);
  font: 700 0.9rem/1.7 var(--typewriter);
  overflow-wrap: anywhere;
}

li.open { color: var(--pencil); font-weight: 400; font-style: italic; }

#undecided { font-size: 0.85rem; overflow-wrap: anywhere; }

.sides { display: grid; grid-template-columns: 1fr 1fr; gap: 1rem; }
.sides ul { grid-template-columns: 1fr; }
.short { color: var(--stamp); font-size: 0.85rem; }
