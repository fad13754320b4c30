.speed-sign path { stroke: #3d3a40; stroke-width: 4; }
.speed-sign circle { fill: #fff; stroke: #d6402f; stroke-width: 5; }
.speed-sign text { fill: #22201f; font-size: 10px; }
.speed-sign .limit { font-size: 19px; }

.end-sign .pole { stroke: var(--sky-ink); stroke-width: 2; stroke-dasharray: 4 3; }
.end-sign rect { fill: var(--scene-tone); stroke: #fff; }
.end-sign text { fill: #fff; }

.post-mark .edge { stroke: #22201f; stroke-width: 7; }
.post-mark .tie { stroke: #ffd23f; stroke-width: 3; }
.post-mark rect, .post.named .knob { fill: #ffd23f; stroke: #22201f; stroke-width: 3; }
.post-mark text { fill: #22201f; }

.ghosts { opacity: 0.55; }
.car, .splash, .post-mark, .note, .loose-key { pointer-events: none; }
.splash text { fill: #fff; stroke: #166fb0; stroke-width: 0.3em; stroke-linejoin: round; paint-order: stroke; }

/* These only show while they're moving. */
.splash circle { fill: #4db8ff; opacity: 0; }
.note { fill: var(--sky-ink); opacity: 0; }
.loose-key { fill: #fffaf0; stroke: #22201f; opacity: 0; }
.loose-key:nth-child(3n) { fill: #22201f; }

.piano, .loose-key { transform-box: fill-box; transform-origin: center; }
.wrecked .cars .piano { translate: 112px -8px; rotate: 515deg; }

@media (prefers-reduced-motion: no-preference) {
  .splash circle { animation: pour 0.8s ease-in; }
  .note { animation: rise 3s ease-out 3; }
  .loose-key { animation: scatter 1.3s ease-out; }
  .wrecked .cars .piano { animation: tumble 0.9s linear; }
  .wrecked .hotel { animation: shudder 0.12s 0.9s 3; }
}

@keyframes pour {
  0%, 70% { opacity: 0.95; }
  100% { translate: var(--drift) 110px; }
}

@keyframes rise {
  15%, 60% { opacity: 0.9; }
  100% { translate: var(--drift) -130px; }
}

@keyframes scatter {
  0%, 85% { opacity: 1; }
  45% { translate: calc(var(--drift) / 2) var(--lift); animation-timing-function: ease-in; }
  100% { translate: var(--drift) 50px; rotate: 600deg; }
}

@keyframes tumble {
  0% { translate: 0 0; rotate: 0deg; }
  25% { translate: 28px -54px; }
  50% { translate: 56px -74px; }
  75% { translate: 84px -58px; }
}

@keyframes shudder {
  50% { translate: 4px 0; }
}
