.miss { color: var(--stamp); font-weight: 700; }
li > button { flex: 0 1 auto; text-align: start; white-space: normal; }
