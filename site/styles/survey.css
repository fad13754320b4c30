.survey h3 label { display: inline; font: inherit; }
.survey [role=status] { font-size: 0.82rem; }
.legend { display: flex; gap: 1rem; margin: 0; padding: 0; list-style: none; font-size: 0.82rem; }
.legend li { display: flex; align-items: center; gap: 0.35rem; margin: 0; }
.legend .stretch { width: 1.4rem; }

/* A stall is a thin line, a crash is striped, and a delivery is a tall, solid block. */
i.stretch { display: block; background: var(--tone); forced-color-adjust: none; }
i.stretch.stalled { height: 2px; }
i.stretch.crashed { height: 7px; background: repeating-linear-gradient(90deg, var(--tone) 0 2px, transparent 2px 4px); }
i.stretch.delivered { z-index: 1; height: 13px; }

/* The middle of a slider's thumb stops half a thumb short of each end. */
.strip { position: relative; isolation: isolate; height: 13px; margin-inline: 0.5rem; }
.strip .stretch {
  --drawn: var(--length);
  position: absolute; inset-block: 0; inset-inline-start: calc(var(--middle) - var(--drawn) / 2);
  width: var(--drawn); margin-block: auto;
}
.strip .delivered { --drawn: max(var(--length), 4px); }

.ranges { font-size: 0.82rem; }
.panel .trip-row .ranges { grid-column: 2 / -1; margin-bottom: 0.3rem; }

.post-strip { pointer-events: none; }
.post-strip .backing { fill: #fffaf0; opacity: 0.85; }
.post-strip .stalled { stroke: var(--scene-tone); stroke-width: 2; }
.post-strip .crashed { stroke: var(--scene-tone); stroke-width: 8; stroke-dasharray: 2.5; }
.post-strip .delivered { fill: var(--scene-tone); stroke: var(--scene-tone); stroke-width: 3px; vector-effect: non-scaling-stroke; }
.post-strip .pointer { fill: #26733f; stroke: #fffaf0; stroke-width: 1.5; }
.post-ranges { margin: 0.35rem 0 0; padding: 0.3rem 0.85rem; font-size: 0.875rem; }

@media (max-width: 44rem) {
  .post-strip > :is(rect, path) { scale: 1.7 1; }
  .post-strip .crashed { stroke-dasharray: 5; }
  .post-strip .pointer { scale: 1.7; }

  /* There's room for two lines, so that the sliders below don't move while one is dragged. */
  .post-ranges { box-sizing: content-box; min-height: 2lh; align-content: center; }
}
