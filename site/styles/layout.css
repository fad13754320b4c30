html, body { background: var(--paper); }
h2 { font-family: var(--font-heading); }

/* The width follows the window's height, so that the mountain and its graphs show together. */
.page { max-width: max(72rem, 132vh + 14rem); margin: 0 auto; padding: 0 1rem 2rem; }

.masthead { display: flex; align-items: center; gap: 0 1.25rem; min-height: 4rem; }
.masthead h1 { margin: 0; font-size: 1.6rem; white-space: nowrap; }
.masthead h1 i { color: var(--piano); font-weight: 400; }
.masthead [role=tablist] { flex: 1; min-width: 0; gap: 0.25rem; border: 0; box-shadow: none; }
.masthead [role=tab] {
  display: grid; flex: 1 0 auto; justify-items: center; justify-content: center; gap: 1px;
  height: auto; margin: 0; padding: 0.3rem 0.5rem;
  border: 1px solid transparent; border-radius: 0.5rem; font-size: 0.82rem;
}
.masthead [role=tab][aria-selected=true] { background: var(--sheet); border-color: var(--rule); box-shadow: none; }
.tools { display: flex; align-items: center; }
.progress { display: flex; align-items: center; gap: 0.2rem; }
.tick svg { display: block; width: 1em; height: 1em; color: var(--good); stroke-width: 4; }

.game {
  display: grid; grid-template-columns: minmax(0, 1fr) 20rem; grid-template-rows: auto auto 1fr;
  align-items: start; gap: 0.75rem; margin: 0; padding: 0;
}
.game > * { grid-column: 1; margin: 0; }

.sheet { border: 1px solid var(--rule); border-radius: 0.75rem; background: var(--sheet); }

.stage { container-type: inline-size; position: relative; overflow: hidden; border-radius: 0.75rem; background: var(--sky-high); }
.caption { position: absolute; top: 0.75rem; left: 0.75rem; width: min(47%, 27rem); outline: none; }

/* In a narrow window the caption may overlap a raised post, which can still be dragged. */
.caption { pointer-events: none; }
.caption button { pointer-events: auto; }

.brief { padding: 0.35rem 0.65rem; color: var(--sky-ink); }
.brief h2 { font-size: 2rem; line-height: 1.15; }
.brief p { margin-top: 0.3rem; color: inherit; font-size: 0.95rem; }

/* The picture has no dark mode, so an outcome has a tone of its own there. */
.delivered { --tone: var(--good); --scene-tone: #26733f; }
.stalled { --tone: light-dark(#8f5a00, #f2c14e); --scene-tone: #8f5a00; }
.crashed { --tone: var(--piano); --scene-tone: #b8382b; }

.verdict { padding: 0.65rem 0.9rem; box-shadow: 0 4px 16px #0002; }
.verdict h2 { margin: 0; color: var(--tone); font-size: 1.4rem; }
.verdict h2 small { color: var(--muted-foreground); font-size: 0.7em; font-weight: 400; }
.verdict p { margin: 0.15rem 0 0; font-size: 0.875rem; line-height: 1.4; }
.verdict footer { display: flex; align-items: center; justify-content: space-between; margin-top: 0.4rem; }
.remedy { display: flex; align-items: center; justify-content: space-between; gap: 0.5rem; }
.remedy button { flex: none; }
.verdict .tally { font-size: 0.85rem; }
.verdict .stars { font-size: 1.6rem; }

.stars { display: inline-flex; gap: 0.1em; }
svg.star { flex: none; width: 1em; height: 1em; color: var(--muted-foreground); opacity: 0.55; }
svg.star.earned { color: var(--gold); fill: var(--gold); opacity: 1; }

.gauges {
  position: absolute; right: 0.75rem; bottom: 0.75rem; display: grid; grid-auto-flow: column;
  grid-template: auto auto / repeat(3, 5rem); gap: 0.3rem 0.25rem; margin: 0; padding: 0.5rem 0.25rem 0.5rem 0.8rem;
  border-radius: 0.6rem; background: #14202ad9; color: #fff; line-height: 1.2; pointer-events: none;
}
.gauges div { display: block; }
.gauges dt { color: #c5d2dc; font-size: 0.7rem; }
.gauges dd { margin: 0; font-size: 0.95rem; font-weight: 700; font-variant-numeric: tabular-nums; }

.logbook { --background: var(--sheet); --card: var(--sheet); padding: 0.6rem 0.85rem; font-size: 0.875rem; }
.logbook h3 { margin: 0 0 0.25rem; font-family: var(--font-heading); font-size: 1.15rem; }
.logbook p { margin: 0; }

.help { width: min(40rem, 100vw - 2rem); max-width: none; background: var(--sheet); }
.help h2 { font-size: 1.6rem; outline: none; }
.help li + li { margin-top: 0.35rem; }

/* A link is one long word. It has a line of its own, so that a triple click selects just the link. */
.toast { overflow-wrap: anywhere; white-space: pre-line; }

/* The look gives the open tab's words the theme's HighlightText, and its stars have to follow. */
@media (forced-colors: active) {
  .masthead [role=tab][aria-selected=true] { background: Highlight; border-color: Highlight; }
  .masthead [role=tab][aria-selected=true] svg { --gold: currentColor; color: inherit; }
}

@media (max-width: 75rem) {
  .masthead { flex-wrap: wrap; justify-content: space-between; padding: 0.5rem 0; }
  .masthead [role=tablist] { order: 1; flex-basis: 100%; }
}

@media (max-width: 62rem) {
  .game { grid-template-columns: minmax(0, 1fr); grid-template-rows: none; }
}

/* What's laid over a small picture shrinks with it, so as to hide no trip's drop. */
@media (width > 44rem) {
  @container (width < 49rem) {
    .caption, .gauges { zoom: 0.8; }
  }
}

@media (max-width: 44rem) {
  .page { padding-inline: 0.5rem; }
  .masthead h1 { font-size: 1.35rem; }
  .masthead [role=tablist] { display: grid; grid-template-columns: repeat(3, 1fr); gap: 0; }
  .masthead [role=tab] { padding: 0.2rem 0; font-size: 0.78rem; }
  /* There's room for a proposal, so that the picture doesn't move when a drag sends one away. */
  .caption { position: static; width: auto; min-height: 9.75rem; padding: 0.5rem 0.5rem 0; }
  .brief h2 { font-size: 1.6rem; }
  .verdict h2 { font-size: 1.15rem; }
  .caption p { font-size: 0.85rem; }
  .gauges { position: static; grid-template-columns: repeat(3, 1fr); border-radius: 0; }
}
