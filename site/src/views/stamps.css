text { fill: currentColor; font-weight: 700; text-anchor: middle; }

.stamp { color: var(--stamp); opacity: 0.88; }
.stamp.faded { opacity: 0.25; }
.stamp:hover { opacity: 1; }
.stamp rect { fill: #b92d2608; stroke: currentColor; }
.word { font-size: 21px; letter-spacing: 0.12em; }
.miss { font: 700 12px var(--typewriter); }

.proposed {
  fill: none;
  stroke: var(--next);
  stroke-width: 2.5;
  stroke-dasharray: 10 7;
  pointer-events: none;
}

.proposal { color: white; font-size: 12px; letter-spacing: 0.07em; }
.proposal rect { fill: var(--next); }
.proposal:hover rect { fill: var(--ink); }
