// The parts of the picture that the player can't change. Each mountain colors them in scene.css.
import ../rules/mountain { Mountain, Site }
import ./drawing { Spot }

pub view Sky() {
  <linearGradient id="sky" x1="0" y1="0" x2="0" y2="1">
    <stop offset="0" class="sky-high"/>
    <stop offset="0.75" class="sky-low"/>
  </linearGradient>
  <rect width={drawing.width} height={drawing.height} fill="url(#sky)"/>
  <g class="night-stars">
    for i in 1..=70 {
      <circle cx={i * i * 37 % 1193} cy={i * i * i * 11 % 331} r={0.8 + F64(i % 3) * 0.4}/>
    }
  </g>
  <g class="sun">
    <circle r="78" opacity="0.14"/>
    <circle r="56" opacity="0.22"/>
    <circle r="36"/>
  </g>
  <g class="clouds">
    <path d="M600 186h170a17 17 0 0 0-24-20a30 30 0 0 0-55-13a23 23 0 0 0-39 12a30 22 0 0 0-52 21z"/>
    <path d="M790 78h120a14 14 0 0 0-20-15a23 23 0 0 0-43-8a18 18 0 0 0-28 10a20 14 0 0 0-29 13z"/>
  </g>
}

pub view Peaks() {
  <path
    class="far"
    d="M0 430l90-62 62 36 98-84 92 78 70-40 64 30 130-176 58 84 44-30 52 46 108-150 74 108 70-40 188 120v290H0z"
  />
  <path
    class="snow"
    d="M250 320l-42 36 26-5 12 16 14-17 32 6zM606 212l-52 70 30-14 14 24 16-26 36 10zM868 162l-50 69 28-12 16 26 16-30 34 12z"
  />
  <path
    class="shade"
    d="M250 320l92 78-52 90-30-138zM606 212l58 84 20 170-70-200zM868 162l74 108 10 170-74-225z"
  />
  <path class="near" d="M0 484q90-50 190-18t200-28 210-22 220-50 380-10v284H0z"/>
}

// These stand behind the railway, and the ground hides their feet.
pub view Pines(site: Site) {
  for x in [-9, -7, 15, 17, 27, 37, 39, 49, 59, 61, 71, 81] {
    foot = drawing.on_ground(site, F64(x))
    <path
      class="pine"
      transform="{foot.translation()} scale({0.8 + F64(x * x % 7) / 12.0})"
      d="M0-50l9 17h-4l9 15h-5l9 16H2v14h-4V-2h-16l9-16h-5l9-15h-4z"
    />
  }
}

pub view Ground(site: Site) {
  live surface = List.filled_by(122, i => drawing.on_ground(site, F64(i - 11)))

  // Water lies wherever the ground dips below the valley floor.
  <rect class="pond" x="105" y="566" width="880" height="74"/>
  for i, depth in [0.0, 46.0, 120.0, 220.0] key i {
    <polygon class={if depth == 0.0 { "turf" } else { "stratum" }} points={layer(@surface, depth)}/>
  }
  <polyline class="turf-edge" points={drawing.outline(@surface)}/>
  for i, post in site.posts key i {
    // A post that can't be lowered at all is standing on granite.
    if post.low == post.start { <Granite top={drawing.post_top(i, post.low)}/> }
  }
}

fn layer(surface: [Spot], depth: F64) -> Text {
  sunk = surface.map(it => it.plus(0.0, depth))
  "{drawing.outline(sunk)} 1205,900 -5,900"
}

view Granite(top: Spot) {
  <g transform={top.translation()}>
    <path class="granite" d="M-4 8l34-2 30 22 6 44-40 26-66-4-26-22 22-30z"/>
    <path class="shade" d="M30 6l30 22 6 44-40 26-66-4 56-34z"/>
  </g>
}

pub view Foreground(chosen: Mountain) {
  for i in 0..9 {
    <path
      class="pine close"
      transform="translate({925 + i * 34} {652 + i * i % 3 * 9}) scale({1.1 + F64(i) * 0.16})"
      d="M0-50l9 17h-4l9 15h-5l9 16h-36l9-16h-5l9-15h-4z"
    />
  }
  if chosen is :meadow | :whaleback {
    <Cow at={Spot { x: 560.0, y: 600.0 }}/>
    <Cow at={Spot { x: 635.0, y: 572.0 }}/>
  }
}

view Cow(at: Spot) {
  <g transform={at.translation()}>
    <path fill="#fbf6ea" d="M-14-22h26q5 0 5 5V0h-4v-8H-9V0h-4l-3-16z"/>
    <path fill="#6b4028" d="M-2-22h12q1 9-6 9t-6-9zM-13-24l-9-1-6 11 5 3 11-5z"/>
    <circle cx="-17" cy="-10" r="2.4" fill="#f2c14e"/>
  </g>
}

pub view Hotel(site: Site, is_lit: Bool) {
  <g class="hotel" class.lit={is_lit} transform={drawing.on_ground(site, 96.0).translation()}>
    <circle class="lamplight" cx="-50" cy="-10" r="84"/>
    <path class="platform" d="M-104 0h240v14h-240z"/>
    <path class="wall" d="M0 0v-66h42v-22h40v22h42V0z"/>
    <path class="roof" d="M-6-66l12-18h36v18zM130-66l-12-18H82v18zM36-87l26-26 26 26z"/>
    <path class="flagpole" d="M62-112v-20"/>
    <path class="roof" d="M62-132l18 5-18 5z"/>
    for column in 0..6 {
      for row in 0..2 {
        <rect class="window" x={9 + column * 19} y={-59 + row * 20} width="10" height="13" rx="2"/>
      }
    }
    <path class="roof" d="M53 0v-11a9 9 0 0 1 18 0V0zM0-22h124v2H0z"/>
    <text x="62" y="-71">"HOTEL"</text>
  </g>
}
