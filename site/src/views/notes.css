#hint { min-height: 2lh; font-size: 0.85rem; }

ol { margin: 0; padding-left: 1.2rem; font: 0.92rem/1.35 var(--font-heading); }
li + li { margin-top: 0.4rem; }

@media print {
  #hint, #small-print { display: none; }
}
