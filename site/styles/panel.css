.panel { display: flex; flex-direction: column; font-size: 0.875rem; font-variant-numeric: tabular-nums; }
.panel > section { display: grid; gap: 0.35rem; padding: 0.65rem 0.9rem; }
.panel > section + section { border-top: 1px solid var(--rule); }
.panel header { display: flex; align-items: center; gap: 0.3rem; }
.panel h3 { margin: 0 0.2rem 0 0; font-family: var(--font-heading); font-size: 1.15rem; }
.panel header > span { flex: 1; color: var(--muted-foreground); white-space: nowrap; }
.panel p { margin: 0; }
.hint { color: var(--muted-foreground); font-size: 0.82rem; }

.release { height: 2.75rem; margin: 0.25rem 0; font-size: 1.05rem; font-weight: 700; }
.goals { display: grid; gap: 0.15rem; margin: 0; padding: 0; list-style: none; }
.goals li { display: flex; align-items: center; gap: 0.45rem; margin: 0; }
.goals b { margin-left: auto; }
.goals .met b { color: var(--good); }
.goals .over b { color: var(--piano); }

.slider { display: grid; flex: 1; min-width: 0; }
.panel input[type=range] { width: 100%; min-width: 0; margin: 0; }
.tap, .trip-row { @palette { color: #166fb0; gray: warm } }
.tap { display: flex; align-items: center; gap: 0.5rem; }
.tap button { flex: none; }
.liters { flex: none; width: 5rem; min-height: 0; height: 1.9rem; }
.liters input { min-width: 0; min-height: 0; height: 100%; padding-block: 0; text-align: right; font-weight: 600; }
.trip-row { display: grid; grid-template-columns: 1.8rem auto 1fr 5rem; align-items: center; gap: 0 0.4rem; }
.trip-row b { justify-self: center; width: 1.3rem; border-radius: 50%; background: #166fb0; color: #fff; text-align: center; line-height: 1.3rem; }
.trip-distance { padding-right: 0.6rem; text-align: right; }
.panel details { margin: 0; padding: 0; border: 0; }
.panel summary { padding-block: 0.25rem; }

@media (width > 62rem) {
  .game > .panel { grid-area: 1 / 2 / span 3; }
}
