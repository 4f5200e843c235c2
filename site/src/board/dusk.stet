// Nightfall, and the lamps that come on with it.
import ../rules/grid { Cell }
import ../rules/network { Network }
import ../rules/valley
import ./geometry { center, height, width }

pub view Dusk(network: Network, darkness: F64) {
  <defs>
    <radialGradient id="lamplight">
      <stop offset="0.3" stop-color="black"/>
      <stop offset="1" stop-color="black" stop-opacity="0"/>
    </radialGradient>
    <mask id="unlit">
      <rect width={width} height={height} fill="white"/>
      <Lamp cell={valley.bandstand} reach={190}/>
      for halt in network.halts { <Lamp cell={halt.cell} reach={80}/> }
      for cottage in network.cottages key cottage.tenant.number {
        <Lamp cell={cottage.cell} reach={62}/>
      }
    </mask>
  </defs>
  <rect width={width} height={height} fill="#ffb13d" opacity={0.2 * darkness}/>
  <rect width={width} height={height} fill="#0b1c55" opacity={0.58 * darkness} mask="url(#unlit)"/>
}

view Lamp(cell: Cell, reach: Int) {
  <circle cx={center(cell).x} cy={center(cell).y} r={reach} fill="url(#lamplight)"/>
}
