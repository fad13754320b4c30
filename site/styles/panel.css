.panel { display: flex; flex-direction: column; font-size: 0.875rem; font-variant-numeric: tabular-nums; }
.panel > section { display: grid; gap: 0.35rem; padding: 0.65rem 0.9rem; }
.panel > section + section { border-top: 1px solid var(--rule); }
.panel header { display: flex; align-items: center; gap: 0.3rem; }
.panel h3 { margin: 0 0.2rem 0 0; font-family: var(--font-heading); font-size: 1.15rem; }
.panel header > span { flex: 1; color: var(--muted-foreground); white-space: nowrap; }
.panel p { margin: 0; }
.hint { color: var(--muted-foreground); font-size: 0.82rem; }

@media (width > 62rem) {
  .game > .panel { grid-area: 1 / 2 / span 3; }
}
