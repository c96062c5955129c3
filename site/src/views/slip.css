#slip {
  padding: 0.4rem 0.9rem 0.9rem;
  border-top: 3px solid var(--amber);
  background: #fff7d1;
  box-shadow: 0 2px 7px #0003;
  overflow-wrap: anywhere;
}
