// The trains that pull in behind the band.
import ../rules/grid { Side }
import ../rules/railway { Train }
import ../rules/service { Service }
import ../rules/valley
import ../state/session
import ./backdrop { width }

// A train comes into view this many sections from its platform, as it enters the approach. Every
// line to that platform runs over the approach, so no other train can be there.
const sections_in_view = 2.0

// The north and south platforms are the further pair, so they're drawn first.
const far_to_near: List<Side> = [:north, :south, :west, :east]

pub view Arrivals(service: Service) {
  for side in far_to_near {
    for train in service.railway.trains {
      to_go = F64(train.route.size - 1) - train.position(session.time)
      if train.route.last() != valley.platform(side) or to_go >= sections_in_view { continue }
      <g class="arrival livery-{train.halt}" transform={placement(side, to_go / sections_in_view)}>
        <SideView service={service} train={train}/>
      </g>
    }
  }
}

fn placement(side: Side, away: F64) -> Text {
  (stop, y, size) = if side is :north | :south { (430.0, 143, 0.72) } else { (290.0, 157, 1.0) }
  x = stop * (1.0 - away * away)
  if side is :north | :west { return "translate({x} {y}) scale({size})" }
  "translate({F64(width) - x} {y}) scale({-size} {size})"
}

// The origin is on the rails, under the engine's nose.
view SideView(service: Service, train: Train) {
  <path class="iron" d="M-196 -14h196v6h-196zM-19 -38l-3 -20h16l-3 20z"/>
  <rect class="paint" x="-194" y="-54" width="106" height="42" rx="4"/>
  for window in 0..3 {
    <rect class="window" x={-185 + window * 32} y="-47" width="24" height="19" rx="3"/>
  }
  for seat, rider in service.villagers.filter(it => it.is_aboard(train)) key seat {
    <path
      class="rider {rider.musician.instrument.name}"
      d="M{-117 - seat * 32} -28q0 -5 5 -6a5.5 5.5 0 1 1 6 0q5 1 5 6z"
    />
  }
  <circle class="brass" cx="-36" cy="-40" r="7"/>
  <rect class="paint" x="-60" y="-40" width="57" height="27" rx="10"/>
  <path class="paint" d="M-82 -55h30v42h-30z"/>
  <rect class="window" x="-75" y="-48" width="16" height="14" rx="3"/>
  <path class="roof" d="M-195 -55q54 -8 108 0M-83 -56h33"/>
  <path class="lining" d="M-190 -21h98M-24 -39v25M-48 -39v25"/>
  for x in [-176, -106, -66, -42, -18] { <circle class="wheel" cx={x} cy="-7" r="8"/> }
}
