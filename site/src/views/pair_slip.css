.chain { padding: 0.35rem 0.6rem; border: 1px solid var(--rule); border-left-width: 4px; }
.chain:hover { background: #fff8; }
.chain:has([aria-pressed="true"]) { border-color: var(--ink); background: white; }
.chain > button { display: grid; grid-template-columns: 1fr; gap: 0; width: 100%; background: none; text-align: start; }
.chain small { color: var(--stamp); }
.chain strong { font: 700 1.05rem var(--font-heading); }
