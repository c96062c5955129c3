.pair { display: grid; grid-template-columns: repeat(2, minmax(0, 1fr)); gap: 0.6rem 1rem; }
.time { font: 700 1.15rem var(--typewriter); }
.time::placeholder { font-weight: 400; }

.swap {
  display: flex;
  grid-column: span 2;
  align-items: center;
  gap: 0.75rem;
  font: italic 1rem var(--font-heading);
}

.swap::before, .swap::after { content: ""; flex: 1; border-top: 1px dashed var(--pencil); }

#preview {
  padding: 0.6rem 0.8rem;
  border: 1px solid currentColor;
  font: 700 1.05rem/1.3 var(--font-heading);
}

.across { padding: 0.4rem 0.8rem; background: var(--amber); }
