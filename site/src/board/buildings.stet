// The junction, the halts and the cottages.
import ../rules/grid { Side }
import ../rules/layout { halt_name }
import ../rules/network { Network }
import ../rules/timetable { usual }
import ../rules/valley
import ./geometry { center, direction, on_square }

pub view Forecourt() {
  <g transform={on_square(valley.bandstand)}>
    <rect class="paving" x="-86" y="-86" width="172" height="172" rx="26"/>
    for side in Side.all {
      <g transform="rotate({direction(side).degrees()})">
        <path class="platform" d="M26 -30h62v16h-62zM26 14h62v16h-62z"/>
        <circle class="flower-bed" cx="58" cy="58" r="15"/>
        <path class="flowers" d="M52 52h.1M63 53h.1M58 60h.1M51 62h.1M65 63h.1"/>
        <path class="way-in" d="M99 -6l-7 6 7 6"/>
      </g>
    }
  </g>
}

pub view Footpaths(network: Network) {
  for cottage in network.cottages key cottage.tenant.number {
    number = cottage.halt else continue
    halt = network.halt(number) else continue
    <path class="footpath" d="M{center(cottage.cell).pair()}L{center(halt.cell).pair()}"/>
  }
}

pub view Buildings(network: Network) {
  <g transform={on_square(valley.bandstand)}>
    <circle class="shadow" cx="3" cy="5" r="33"/>
    <circle class="awning" r="32"/>
    <circle class="awning-stripes" r="16"/>
    <circle class="finial" r="5"/>
  </g>
  for halt in network.halts {
    <g class="halt livery-{halt.number}" transform={on_square(halt.cell)}>
      <HaltDrawing exit={halt.exit else :east}/>
    </g>
  }
  for cottage in network.cottages key cottage.tenant.number {
    <g class="cottage {cottage.tenant.instrument.name}" transform={on_square(cottage.cell)}>
      <CottageDrawing/>
    </g>
  }
}

pub view HaltDrawing(exit: Side) {
  // The shelter stays at the top, clear of the halt's name.
  <g transform="rotate({direction(exit).degrees()}) scale(1 {if exit == :west { -1 } else { 1 }})">
    <path class="platform" d="M27 -27h-52q-6 0 -6 6v36q0 6 6 6h52v-8h-53v-26h53z"/>
    <rect class="shadow" x="-17" y="-28" width="36" height="15" rx="2"/>
    <rect class="shelter" x="-19" y="-31" width="36" height="15" rx="2"/>
    <path class="shelter-stripes" d="M-15 -23.5h30"/>
  </g>
}

pub view CottageDrawing() {
  <ellipse class="shadow" cx="2" cy="15" rx="23" ry="5"/>
  <path class="chimney" d="M8 -25h6v12h-6z"/>
  <path class="walls" d="M-17 -4h34v19h-34z"/>
  <path class="roof" d="M-21 -3l7 -16h28l7 16z"/>
  <path class="door" d="M-3.5 15v-9a3.5 3.5 0 0 1 7 0v9z"/>
  <path class="windows" d="M-13.5 2h6.5v7h-6.5zM7 2h6.5v7h-6.5z"/>
}

// Every building's name, and what's missing if no train serves it.
pub view Names(network: Network) {
  for halt in network.halts {
    <g class="halt-name" transform={on_square(halt.cell)}>
      <text y={if halt.exit == some(:south) { -21 } else { 27 }}>
        {halt_name(halt.number)}
      </text>
      if halt.route is none { <Problem words="no line"/> }
      if network.layout.timetables[halt.number] != usual {
        <TimetableMark y={if halt.exit == some(:south) { 19 } else { -21 }}/>
      }
    </g>
  }
  for cottage in network.cottages key cottage.tenant.number {
    <g class="tenant-name" transform={on_square(cottage.cell)}>
      <text y="27">{cottage.tenant.name()}</text>
      if cottage.halt is none { <Problem words="no halt"/> }
    </g>
  }
}

// A little clock, across the square from the halt's name, and far enough in to miss its neighbors'.
view TimetableMark(y: Int) {
  <g class="timetable-mark" transform="translate(18 {y})">
    <circle r="6.5"/>
    <path d="M0 -4v4h3"/>
  </g>
}

view Problem(words: Str) {
  <g class="problem">
    <rect x="-25" y="-14" width="50" height="17" rx="8.5"/>
    <text y="-1.5">{words}</text>
  </g>
}
