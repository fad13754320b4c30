/* The six mountains take the player from morning to night. */
.stage {
  --sky-high: #9fd3e8; --sky-low: #f6f1d8; --sky-ink: #17313f; --sun: #fffbe0; --sun-at: 700px 96px;
  --far: #a3bfd3; --near: #a5c6b4; --snow: #fff; --turf: #86b455; --turf-edge: #b2d273; --pine: #3f7a5a;
  --timber: #7a4b2a; --cutting: #d9bb8a; --rail: #2c2623;
}
.on-lake { --sky-high: #8ed0d6; --sky-low: #e9f7ee; --far: #92b9c9; --near: #8fbdb6; --turf: #559e6c; --turf-edge: #8cc888; --pine: #2c6a58; }
.on-gorge { --sky-high: #e9c88f; --sky-low: #fcf0d0; --far: #cdb199; --near: #c2b48a; --turf: #a87b4c; --turf-edge: #b5b35e; --pine: #66733f; --timber: #5a341c; }
.on-whaleback { --sky-high: #f5b78e; --sky-low: #ffebbd; --sun-at: 690px 130px; --far: #d6a499; --near: #d3ae84; --turf: #b5a03f; --turf-edge: #dbc765; --pine: #7a6d35; --cutting: #ecd3a6; }
.on-knuckle { --sky-high: #c2aedb; --sky-low: #ffc9a6; --sun: #ffe7c2; --sun-at: 730px 230px; --far: #a58fb8; --near: #9590ad; --snow: #ffe3dc; --turf: #5c8070; --turf-edge: #8fab84; --pine: #3a5560; }
.on-staircase {
  --sky-high: #141d42; --sky-low: #51619c; --sky-ink: #f1f2ff; --sun: #f4f1dc; --sun-at: 680px 84px;
  --far: #6675ad; --near: #7483b8; --snow: #b9c5ea; --turf: #b7c6e6; --turf-edge: #f2f6ff; --pine: #2a3a68;
  --timber: #e0b483; --cutting: #8f8aa6; --rail: #15131f;
}

/* A swipe scrolls the page, unless it has taken a handle, in which case app.stet prevents that. */
.scene { display: block; width: 100%; touch-action: pan-y; user-select: none; -webkit-user-select: none; }
.scene text { text-anchor: middle; font-weight: 700; }

.sky-high { stop-color: var(--sky-high); }
.sky-low { stop-color: var(--sky-low); }
.sun { fill: var(--sun); translate: var(--sun-at); }
.clouds { fill: #fff; opacity: 0.7; }
.night-stars { display: none; fill: #fff; opacity: 0.55; }
.on-staircase .night-stars { display: inline; }
.on-staircase .clouds { opacity: 0.1; }
.far { fill: var(--far); }
.near { fill: var(--near); }
.snow { fill: var(--snow); }
.shade { fill: #1c2850; opacity: 0.1; }
.pine { fill: var(--pine); opacity: 0.75; }
.pine.close { fill: color-mix(in srgb, var(--pine) 65%, #06141a); opacity: 1; }
.pond { fill: #4aa3d4; }
.turf { fill: var(--turf); }
.stratum { fill: #10303a; opacity: 0.11; }
.turf-edge { fill: none; stroke: var(--turf-edge); stroke-width: 6; translate: 0 3px; }
.granite { fill: #a9a5b0; stroke: #77737f; stroke-width: 2; stroke-linejoin: round; }

.hotel .platform { fill: #d5cfc4; stroke: #8b857d; stroke-width: 2; }
.hotel .lamplight { display: none; fill: #ffd98a; opacity: 0.6; filter: blur(18px); }
.on-staircase .hotel .lamplight { display: inline; }
.hotel .wall { fill: #fdf4e0; }
.hotel .roof { fill: #b8382b; }
.hotel .flagpole { stroke: var(--sky-ink); stroke-width: 1.5; }
.hotel .window { fill: #566a80; transition: fill 0.8s; }
.hotel.lit .window { fill: #ffb92e; }
.hotel text { fill: #b8382b; font-size: 10px; }

.timber { fill: none; stroke: var(--timber); }
.cutting { fill: var(--cutting); }
.rail { fill: none; stroke: var(--rail); stroke-width: 3; stroke-linejoin: round; }
.sleepers { fill: none; stroke: #5d3a20; stroke-width: 6; stroke-dasharray: 5 5; translate: 0 3px; }
.buffer { fill: #d6402f; stroke: var(--rail); stroke-width: 1.5; }
.rope { fill: none; stroke: var(--sky-ink); stroke-width: 1.3; }
.iron { fill: #3d3a40; }
.pulley { fill: #f2c14e; stroke: #3d3a40; stroke-width: 2; }

.chassis { stroke-width: 4; stroke-linejoin: round; }
.tank-car .chassis { fill: #166fb0; stroke: #166fb0; }
.piano-car .chassis { fill: #c93d2e; stroke: #c93d2e; }
.wheel { fill: #f2c14e; stroke: #22201f; stroke-width: 3; }
.tank-glass { fill: #f0f9ff; opacity: 0.9; }
.tank-water { fill: #35a7ee; }
.tank-hoops { fill: none; stroke: #12456b; stroke-width: 2; stroke-linejoin: round; }
.lacquer { fill: #1a1718; stroke: #fff8; stroke-width: 1.5; paint-order: stroke; }
.ivory { fill: #fffaf0; }
.ebony { stroke: #1a1718; stroke-width: 3.5; stroke-dasharray: 2 2 2 4 2 2 2 2 2 4; }

.handle { outline: none; }
.handle text { fill: #22201f; stroke: #fffaf0; stroke-width: 5; stroke-linejoin: round; paint-order: stroke; font-size: 17px; }
.halo { fill: #fff; opacity: 0; }
.handle:is(:hover, .held) .halo { opacity: 0.4; }
.handle:focus-visible .halo { opacity: 0.7; stroke: #22201f; stroke-width: 3; }
.post { cursor: ns-resize; }
.post .knob { fill: #fffaf0; stroke: #22201f; stroke-width: 2; }
.post .arrows { fill: #22201f; }
.post .travel { fill: none; stroke: #fff; stroke-width: 2; opacity: 0.4; }
.post text { opacity: 0; pointer-events: none; }
.post:is(:hover, :focus-visible, .held) :is(text, .travel) { opacity: 1; }
.trip { cursor: ew-resize; }
.trip .knob { fill: #166fb0; stroke: #fff; stroke-width: 2; }
.trip text { fill: #fff; stroke: none; }
.trip .stem { stroke: #fff; stroke-width: 2; }
.trip .lever { stroke: #166fb0; stroke-width: 5; stroke-linecap: round; transition: rotate 0.15s; }
.trip.struck .lever { rotate: -80deg; }

/* On a phone the picture is small, so what has to be touched or read is drawn larger. */
@media (max-width: 44rem) {
  .speed-sign > * { scale: 1.6; translate: 0 16px; }
  .handle :is(.knob, .arrows, text) { scale: 1.7; }
}
