.frame {
  height: auto;
  aspect-ratio: 1000 / 660;
  border: 1px solid var(--ink);
  border-radius: 0;
  background: var(--paper);
}

#map {
  display: block;
  width: 100%;
  user-select: none;
  background-image:
    linear-gradient(var(--grid) 1px, transparent 1px),
    linear-gradient(90deg, var(--grid) 1px, transparent 1px);
  background-size: 2% calc(100% / 33);
}

.blank { fill: var(--pencil); font: italic 30px var(--font-heading); text-anchor: middle; }

@media screen and (max-width: 40rem) {
  .frame { aspect-ratio: 5 / 6; }
}
