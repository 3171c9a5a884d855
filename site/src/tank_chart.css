.chart {
  display: grid;
  grid-template-columns: auto minmax(0, 1fr);
  gap: 0.5rem;
  margin: 0;
  padding: 1.25rem 0.75rem 0 0;
  font-size: 0.75rem;
}
.chart > :not(.scale) { grid-column: 2; position: relative }

.scale { display: flex; flex-direction: column; justify-content: space-between; margin-block: -0.6em; text-align: end }
.scale, .ticks { color: var(--muted-foreground); font-variant-numeric: tabular-nums }
.ticks { height: 1.25rem }
.ticks span { position: absolute; translate: -50% }

.plot { height: clamp(10rem, 26vw, 15rem); border-block: 1px solid var(--border) }
svg { display: block; width: 100%; height: 100%; overflow: visible }
svg * { vector-effect: non-scaling-stroke }
.hot-end { stop-color: var(--hot); stop-opacity: 0.42 }
.cold-end { stop-color: var(--hot); stop-opacity: 0.04 }
.grid-line { stroke: var(--border) }
.band { fill: var(--foreground); opacity: 0.06; stroke: var(--card); stroke-width: 2 }
.cold-band { fill: var(--cold); opacity: 0.45 }
.level { fill: none; stroke: var(--hot); stroke-width: 2.5; stroke-linejoin: round }

.now { position: absolute; inset-block: 0; border-left: 2px solid var(--foreground) }
.now span { position: absolute; bottom: 100%; translate: -50%; font-weight: 600 }

.lane { height: 2rem; border-radius: 0.375rem; background: var(--muted) }
.turn {
  container-type: inline-size;
  position: absolute;
  inset-block: 0;
  overflow: hidden;
  border-radius: 0.375rem;
  outline: 1px solid var(--card);
  background: var(--muted-foreground);
  color: var(--background);
  font-weight: 600;
  line-height: 2rem;
  text-align: center;
}
.turn.mine { z-index: 1; background: var(--primary); color: var(--primary-foreground) }
.turn.cold { background: var(--cold); color: var(--background) }
.turn span { display: block; overflow: hidden; text-overflow: ellipsis; white-space: nowrap }

.turn:has(svg), .key { display: flex; align-items: center; justify-content: center }
figcaption { display: flex; align-items: center; gap: 0.375rem; margin: 0; font-size: inherit }
.key { width: 1.25rem; height: 1.25rem; border-radius: 0.25rem; background: var(--muted-foreground); color: var(--background) }

/* A turn that's too narrow for a name shows its first letter. */
@container (max-width: 3rem) {
  .turn .long { font-size: 0 }
}
@container (max-width: 1.625rem) {
  .turn span { font-size: 0 }
}
.turn span::first-letter { font-size: 0.75rem }

.sparkline { height: 1.75rem }
.sparkline .water { fill: var(--hot); opacity: 0.18 }
.sparkline .level { stroke-width: 1.5 }
