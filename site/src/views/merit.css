.gap { display: flex; align-items: center; justify-content: end; }
.gap .figure { min-width: 7ch; text-align: end; }

/* Each rower is a scull in her lane, as far short of the finish line as she is behind. */
.lane {
  position: relative;
  width: 13rem;
  height: 1.2rem;
  margin-inline: 3rem 0.5rem;
  border-right: 2px solid var(--stamp);
  background: linear-gradient(var(--rule), var(--rule)) center / 100% 1px no-repeat;
}

/* The lanes get the room that the words and figures leave, and go when that's too little. */
@media screen {
  #merit { container-type: inline-size; }
  .lane { width: min(13rem, 100cqw - 33rem); }

  @container (width < 36rem) {
    .lane { display: none; }
  }
}

.scull {
  position: absolute;
  top: calc(50% - 4px);
  width: 3rem;
  height: 8px;
  background: #9a968b;
  clip-path: polygon(0 50%, 25% 8%, 50% 0, 75% 8%, 100% 50%, 75% 92%, 50% 100%, 25% 92%);
  transition: right 400ms;
}

.scull.seated { background: var(--ink); }

/* A data table puts a column's class on its cells alone, so its heading is found by its label. */

/* Where the columns are close, this keeps the wins and losses clear of the figures before them. */
@media screen and (48rem < width <= 80rem) {
  #merit :global(:is(td.record, th[aria-label="Won–lost"])) { padding-inline-start: 1rem; }
}

/* A phone does without the wins and losses. */
@media (max-width: 40rem) {
  #merit :global(:is(th, td)) { padding-inline: 0.5rem; white-space: normal; }
  #merit :global(:is(td.record, th[aria-label="Won–lost"])) { display: none; }
}
