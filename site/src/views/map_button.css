.map-button { cursor: pointer; outline: none; }
.map-button:focus-visible { outline: 2px solid var(--ink); }
