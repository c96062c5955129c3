.heading { display: flex; gap: 0.75rem; font-size: 0.75rem; }
.heading strong { flex: none; }
.heading span { flex: 1; color: var(--pencil); text-align: end; }
.rank { flex: none; min-width: 2ch; }
.name { flex: 1; font: 700 0.9rem var(--typewriter); overflow-wrap: anywhere; }
