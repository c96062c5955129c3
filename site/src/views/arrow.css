.arrow, .label { color: var(--ink); }
.aside { color: var(--pencil); }

.shaft { fill: none; stroke: currentColor; stroke-width: 2; }
.aside .shaft { stroke-dasharray: 2 6; stroke-linecap: round; }
.head { fill: currentColor; }

.label rect { fill: var(--paper); }
.label text { fill: currentColor; text-anchor: middle; }
.caption { font-size: 10px; letter-spacing: 0.08em; }
.margin { font: italic 700 19px var(--font-heading); }
.aside .margin { text-decoration: line-through; }
