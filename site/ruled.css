/* What the order of merit and the notebook share. Both are ruled as on a printed form. */
.ruled {
  --row-background: var(--paper);
  border: 0;
  border-radius: 0;
  color: var(--ink);
  background: none;
}

.ruled :is(th, td) { height: auto; padding-block: 0.3rem; border-color: var(--rule); }
.ruled th { font: 700 0.75rem var(--font-sans); background: var(--paper); }
.ruled td.typed { font-family: var(--typewriter); font-weight: 700; }
.ruled td::before { font: 0.8rem var(--font-sans); }

/* From a tablet up and on paper, names wrap, so that no table is too wide. */
@media print, (min-width: 48rem) {
  .ruled td:is(.typed, .rowers) { min-width: 7rem; white-space: normal; overflow-wrap: anywhere; }
}

/* Up to a laptop's width, the columns are closer together. */
@media screen and (48rem < width <= 80rem) {
  .ruled :is(th, td) { padding-inline: 0.4rem; }
}

@media print {
  .paper .ruled { margin-inline: 0; padding-inline: 0; }
}
