.pairing { color: var(--next); font: 700 1.35rem/1.2 var(--font-heading); }

@media print {
  .link { display: none; }
}
