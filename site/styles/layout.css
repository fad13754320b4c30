html, body { background: var(--paper); }
h2 { font-family: var(--font-heading); }

/* The width follows the window's height, so that the mountain and its graphs show together. */
.page { max-width: max(72rem, 132vh + 14rem); margin: 0 auto; padding: 0 1rem 2rem; }

.masthead { display: flex; align-items: center; gap: 0 1.25rem; min-height: 4rem; }
.masthead h1 { margin: 0; font-size: 1.6rem; white-space: nowrap; }
.masthead h1 i { color: var(--piano); font-weight: 400; }
.masthead [role=tablist] { flex: 1; min-width: 0; gap: 0.25rem; border: 0; box-shadow: none; }
.masthead [role=tab] {
  display: grid; flex: 1 0 auto; justify-items: center; justify-content: center; gap: 1px;
  height: auto; margin: 0; padding: 0.3rem 0.5rem;
  border: 1px solid transparent; border-radius: 0.5rem; font-size: 0.82rem;
}
.masthead [role=tab][aria-selected=true] { background: var(--sheet); border-color: var(--rule); box-shadow: none; }

.game {
  display: grid; grid-template-columns: minmax(0, 1fr) 20rem; grid-template-rows: auto auto 1fr;
  align-items: start; gap: 0.75rem; margin: 0; padding: 0;
}
.game > * { grid-column: 1; margin: 0; }

.sheet { border: 1px solid var(--rule); border-radius: 0.75rem; background: var(--sheet); }

.stage { position: relative; overflow: hidden; border-radius: 0.75rem; background: var(--sky-high); }
.brief { position: absolute; top: 1.1rem; left: 1.4rem; width: 40%; color: var(--sky-ink); pointer-events: none; }
.brief h2 { font-size: 2rem; line-height: 1.15; }
.brief p { margin-top: 0.3rem; color: inherit; font-size: 0.95rem; }

@media (max-width: 75rem) {
  .masthead { flex-wrap: wrap; justify-content: space-between; padding: 0.5rem 0; }
  .masthead [role=tablist] { order: 1; flex-basis: 100%; }
}

@media (max-width: 62rem) {
  .game { grid-template-columns: minmax(0, 1fr); grid-template-rows: none; }
}

@media (max-width: 44rem) {
  .page { padding-inline: 0.5rem; }
  .masthead h1 { font-size: 1.35rem; }
  .brief { position: static; width: auto; padding: 0.75rem 0.9rem 0; }
  .brief h2 { font-size: 1.3rem; }
  .brief p { font-size: 0.85rem; }
}
