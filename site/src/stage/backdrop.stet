// The junction platform, and the sky behind it.
import random

pub const width = 1140
pub const height = 200

pub view Sky(darkness: F64) {
  <defs>
    <linearGradient id="sunset" x2="0" y2="1">
      <stop offset="0" stop-color="#4a5590"/>
      <stop offset="0.4" stop-color="#b9708a"/>
      <stop offset="0.65" stop-color="#f5b071"/>
    </linearGradient>
  </defs>
  <rect width={width} height={height} fill="url(#sunset)"/>
  <g opacity={darkness}>
    <rect class="night" width={width} height={height}/>
    <path class="stars" d={stars()}/>
    <path class="moon" d="M905 44a14 14 0 1 0 13 20a12 12 0 0 1 -13 -20z"/>
  </g>
  <path class="far-hills" d="M0 112q110 -44 230 -12t250 -4t260 2t220 -14t180 20v100h-1140z"/>
  <path class="near-hills" d="M0 132q200 -18 400 -6t380 -2t360 4v80h-1140z"/>
}

fn stars() -> Text {
  var rng = random.new(7), path = ""
  for _ in 0..70 { path.add("M{rng.below(width)} {24 + rng.below(70)}h.1") }
  path
}

pub view Platform() {
  <rect class="flagstones" y="154" width={width} height="26"/>
  <rect class="edge" y="178" width={width} height="22"/>
  <path class="safety-line" d="M0 178h{width}"/>
  for x in [62, width - 62] {
    <path class="pillar" d="M{x} 160v-150m-34 8q34 2 34 36q0 -34 34 -36"/>
  }
  <path class="valance" d="M0 0v13{"l7.5 7l7.5 -7".repeat(width / 15)}v-13z"/>
  <path class="flex" d="M0 20{"q28.5 22 57 0".repeat(width / 57)}"/>
  for bulb in 0..width / 57 {
    <circle class="bulb" cx={28 + bulb * 57} cy="34" r="3"/>
  }
  <g class="nameboard" transform="translate(62 84)">
    <rect x="-46" y="-20" width="92" height="40" rx="6"/>
    <text y="-3">"JAM"</text>
    <text y="12">"JUNCTION"</text>
  </g>
}

pub view StationClock(minutes_past_seven: Int) {
  <g transform="translate({width - 62} 84)">
    <circle class="dial" r="26"/>
    <circle class="hours" r="20"/>
    <path class="hour hand" d="M0 0v-12" transform="rotate({210 + minutes_past_seven / 2})"/>
    <path class="minute hand" d="M0 0v-19" transform="rotate({minutes_past_seven % 60 * 6})"/>
  </g>
}
