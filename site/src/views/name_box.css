.box { color: var(--ink); }
.box.spare { color: var(--pencil); }

.outline, .rank-cell { fill: white; stroke: currentColor; stroke-width: 1.5; }
.seated .rank-cell { fill: var(--ink); }
.undecided .rank-cell { fill: var(--amber); }
.spare .outline, .spare .rank-cell { fill: var(--paper); stroke-width: 1; }

text { fill: currentColor; text-anchor: middle; }
.rank { font-size: 16px; font-weight: 700; }
.seated .rank { fill: white; }
.name { font: 700 15px var(--typewriter); }
.name.long { font-size: 13px; }
.side { font-size: 12px; letter-spacing: 0.04em; text-transform: uppercase; }

.box { cursor: pointer; outline: none; }
.box:hover .outline { stroke-width: 2.5; }
.box:focus-visible .outline { stroke-width: 4.5; }
.box[aria-pressed="true"] .outline { fill: var(--marker); }
.box.held { cursor: grabbing; filter: drop-shadow(0 4px 5px #0005); }
.box.target .outline { fill: var(--marker); stroke-width: 3.5; }

@media print {
  .side { font-weight: 700; }
}
