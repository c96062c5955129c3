#slip {
  padding: 0.4rem 0.9rem 0.9rem;
  border-top: 3px solid var(--amber);
  background: #fff7d1;
  box-shadow: 0 2px 7px #0003;
  overflow-wrap: anywhere;
}

/* With no room beside the map, the slip would be out of sight below it. */
@media (max-width: 60rem) {
  #slip {
    position: fixed;
    inset: auto 0 0;
    z-index: 5;
    max-height: 40dvh;
    overflow-y: auto;
    box-shadow: 0 -2px 12px #0004;
  }
}
