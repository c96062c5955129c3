.arrow, .label { color: var(--ink); }
.aside { color: var(--pencil); }

.shaft { fill: none; stroke: currentColor; stroke-width: 2; }
.aside .shaft { stroke-dasharray: 2 6; stroke-linecap: round; }
.head { fill: currentColor; }

.label rect { fill: var(--paper); }
.label text { fill: currentColor; text-anchor: middle; }
.caption { font-size: 11px; letter-spacing: 0.08em; }
.margin { font: italic 700 19px var(--font-heading); }
.aside .margin { text-decoration: line-through; }

.arrow { cursor: pointer; }
.label:hover rect { stroke: currentColor; stroke-width: 1.5; }

/* The highlighter's stroke is always there, since it also makes a thin line easy to click. */
.marker { fill: none; stroke: transparent; stroke-width: 18; stroke-linecap: round; }
.marked .marker { stroke: var(--marker); }
.label.marked rect { fill: var(--marker); }
.marker, .label rect { transition: stroke 150ms, fill 150ms; }

.held, .arrow.faded, .faded text { opacity: 0.3; }
