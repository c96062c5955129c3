.remarks { white-space: normal; overflow-wrap: break-word; }
time, button { white-space: nowrap; }

@media screen {
  .paper-only { display: none; }
}

@media print {
  .screen-only { display: none; }
}
