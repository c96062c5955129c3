.frame {
  height: auto;
  aspect-ratio: var(--across) / var(--down);
  border: 1px solid var(--ink);
  border-radius: 0;
  background: var(--paper);
}

#map {
  display: block;
  width: 100%;
  user-select: none;
  background-image:
    linear-gradient(var(--grid) 1px, transparent 1px),
    linear-gradient(90deg, var(--grid) 1px, transparent 1px);
  background-size: calc(2000% / var(--across)) calc(2000% / var(--down));
}

.blank { fill: var(--pencil); font: italic 30px var(--font-heading); text-anchor: middle; }

@media screen and (max-width: 640px) {
  .frame { aspect-ratio: 5 / 6; }
}

/* However tall the map is, it fits on the first page. */
@media print {
  .frame {
    width: min(100%, 76vh * var(--across) / var(--down));
    margin-inline: auto;
    break-inside: avoid;
  }
}
