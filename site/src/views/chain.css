.scroller { overflow-x: auto; margin-bottom: 0.4rem }
.scroller > svg { display: block; width: 100%; padding-right: 2px; overflow: visible }

text { fill: var(--foreground); font-size: 13px }
.lane > rect { fill: var(--rule); opacity: 0.4 }
.lane text { font-weight: 600 }
.divider { stroke: var(--paper); stroke-width: 2 }

.heading { fill: var(--muted-foreground); font-size: 11px; font-weight: 700; text-transform: uppercase }

.leg path { fill: none; stroke: var(--title-line); stroke-width: 4; stroke-linecap: round }
.leg path[pathLength] { stroke-dasharray: 1 2; animation: draw 0.35s linear backwards }
.leg .bend + .run[pathLength] { animation-delay: 0.35s }
.leg.tied .run { stroke-dasharray: 0.1 8 }

.label, .dead-end {
  fill: var(--title-ink);
  stroke: var(--paper);
  stroke-width: 3px;
  stroke-linejoin: round;
  paint-order: stroke;
  font: italic 700 13px var(--font-heading);
}

.marker circle { fill: var(--title-ink); stroke: var(--paper); stroke-width: 2 }
.marker text { fill: var(--paper); font-size: 12px; font-weight: 700; text-anchor: middle }
.marker .open { fill: var(--gold) }
.marker .open + text { fill: #26243a }

@keyframes draw {
  from { stroke-dashoffset: 1.05 }
}

/* Only the screen follows the replay. */
@media screen {
  .heading.ahead { opacity: 0.45 }
  /* If just its group were hidden, Chromium wouldn't animate a line when its round came. */
  .print-only, .print-only > * { display: none }
}

@media print {
  .screen-only > * { display: none }
  /* Paper doesn't scroll, so a long map shrinks to fit. */
  .scroller > svg { min-width: 0 !important }
  /* A line that the screen was hiding would be printed before it had been drawn. */
  .leg path[pathLength] { animation: none }
}
