.handle { color: var(--ink); stroke: currentColor; stroke-width: 1.5; cursor: grab; }
.new { color: var(--pencil); stroke-width: 1.3; cursor: crosshair; }
.reach { fill: transparent; stroke: none; }
.knob { fill: white; }
.ring { fill-opacity: 0.25; }
.handle:hover { color: var(--ink); }
.handle:hover .knob { fill: var(--marker); }

#loose-arrow { stroke: var(--ink); stroke-width: 2.5; stroke-dasharray: 8 5; pointer-events: none; }

@media print {
  .handle { display: none; }
}
