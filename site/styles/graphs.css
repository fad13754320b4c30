.graphs { display: grid; grid-template-columns: repeat(auto-fit, minmax(min(19.5rem, 100%), 1fr)); gap: 0.75rem; }
.graphs figure { --line: var(--foreground); margin: 0; padding: 0.5rem 0.25rem 0.25rem; }
.graphs .water { --line: var(--water); }
.graphs .load { --line: var(--piano); }
.graphs .earlier { --line: var(--muted-foreground); }

.graphs figcaption {
  display: flex; align-items: baseline; gap: 0.7rem; margin: 0 0.6rem 0.2rem;
  color: var(--foreground); font-size: 0.78rem; font-variant-numeric: tabular-nums; white-space: nowrap;
}
.graphs h3 { margin: 0 auto 0 0; font-family: var(--font-heading); font-size: 1.15rem; }
.graphs h3 small { color: var(--muted-foreground); font: 0.75rem var(--font-sans); }
.key::before { content: ""; display: inline-block; width: 0.8rem; margin-right: 0.3rem; border-top: 3px solid var(--line); vertical-align: middle; }
.key.earlier::before { border-top: 2px dashed var(--line); }

/* Forced colors leave a graph's lines alone, so they have to leave its key's marks alone too. */
@media (forced-colors: active) {
  .key::before { forced-color-adjust: none; }
  /* A shorter mark has no room for a gap between its dashes. */
  .key.earlier::before { width: 1rem; }
}

.plot { display: block; width: 100%; border-radius: 0.4rem; cursor: crosshair; touch-action: pan-y; user-select: none; }
.plot text { fill: var(--muted-foreground); font-size: 11.5px; }
.plot .up { text-anchor: end; }
.plot .along { text-anchor: middle; }
.plot polyline { fill: none; stroke: var(--line); stroke-linejoin: round; }
.plot .gridline { stroke: var(--rule); }
.plot .zero { stroke: var(--muted-foreground); }
.plot .lead { fill: var(--line); opacity: 0.2; }
.plot .trace { stroke-width: 2.6; }
.plot .earlier { stroke-width: 1.4; stroke-dasharray: 4 3; }
.plot .limit { stroke: var(--good); stroke-dasharray: 2 3; }
.plot .gate { fill: var(--good); opacity: 0.55; }
.plot .gate-label { fill: var(--good); text-anchor: end; }
.plot .cursor { stroke: var(--foreground); }
.plot .end-mark path { stroke: var(--tone); stroke-width: 1.5; }
.plot .end-mark text { fill: var(--tone); stroke: var(--sheet); stroke-width: 4; paint-order: stroke; font-weight: 700; }
.trip-mark path { fill: none; stroke: var(--water); stroke-dasharray: 3 2; }
.trip-mark circle { fill: #166fb0; stroke: var(--sheet); }
.plot .trip-mark text { fill: #fff; font-size: 14px; font-weight: 700; text-anchor: middle; }
