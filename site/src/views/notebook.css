.remarks { white-space: normal; overflow-wrap: break-word; }
time, button { white-space: nowrap; }

/* From a tablet up and on paper, the remarks wrap within their share of the width. */
@media print, (min-width: 48rem) {
  #notebook :global(td.notes) { width: var(--notes-share, 28%); min-width: 6rem; }
  .remarks { overflow-wrap: anywhere; }
}

/* That share is smaller where room is short. */
@media print, (48rem < width <= 80rem) {
  #notebook { --notes-share: 22%; }
}

/* Where the columns are close, this keeps the last clear of the margins before it. */
@media screen and (48rem < width <= 80rem) {
  #notebook :global(:is(th, td):last-child) { padding-inline-start: 1rem; }
}

/* On an upright tablet the lettering is smaller, and boat B's time goes under boat A's. A data
   table puts a column's class on its cells alone, so the two headings are found by their labels. */
@media screen and (48rem < width <= 60rem) {
  #notebook :global(td) { font-size: 0.8rem; }
  #notebook :global(:is(td.piece, th[aria-label$=" piece"])) { min-width: 5.25rem; white-space: normal; }
}

/* On a phone each race is a card, whose lines are close together. */
@media (max-width: 40rem) {
  #notebook :global(td) { padding-block: 0; }
}

/* On paper boat B's time may go under boat A's, and there's no search field. */
@media print {
  #notebook :global(td.piece) { white-space: normal; }
  #notebook header > :global(:not(h2)) { display: none; }
}
