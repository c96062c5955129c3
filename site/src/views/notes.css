#key { display: flex; flex-wrap: wrap; gap: 0.1rem 1rem; margin: 0; padding: 0; font-size: 0.8rem; }
#key li { display: flex; align-items: center; gap: 0.35rem; margin: 0; }
#key li::before { content: ""; width: 0.9rem; height: 0.9rem; border: 1.5px solid; background: white; }
#key .seated::before { background: var(--ink); }
#key .undecided::before { background: var(--amber); }
#key .spare { color: var(--pencil); }
#key .spare::before { border-width: 1px; background: var(--paper); }

#hint { min-height: 2lh; font-size: 0.85rem; }

ol { margin: 0; padding-left: 1.2rem; font: 0.92rem/1.35 var(--font-heading); }
li + li { margin-top: 0.4rem; }

@media print {
  #hint, #small-print { display: none; }
}
