// Nightfall, and the lamps that come on with it.
import ../rules/grid { Cell }
import ../rules/network { Network }
import ../rules/valley
import ./geometry { center, height, width }

// The lamps are drawn twice: to cut holes in the dark, and to warm what shows through them.
pub view Dusk(network: Network, darkness: F64) {
  <defs>
    <radialGradient id="hole">
      <stop offset="0.2" stop-color="black"/>
      <stop offset="1" stop-color="black" stop-opacity="0"/>
    </radialGradient>
    <radialGradient id="warmth">
      <stop offset="0.2" stop-color="#ff9a3d"/>
      <stop offset="1" stop-color="#ff9a3d" stop-opacity="0"/>
    </radialGradient>
    <mask id="unlit">
      <rect width={width} height={height} fill="white"/>
      <g fill="url(#hole)"><Lamps network={network}/></g>
    </mask>
  </defs>
  <rect width={width} height={height} fill="#06246e" opacity={0.5 * darkness} mask="url(#unlit)"/>
  <g fill="url(#warmth)" opacity={0.26 * darkness}><Lamps network={network}/></g>
}

view Lamps(network: Network) {
  <Lamp cell={valley.bandstand} reach={190}/>
  for halt in network.halts { <Lamp cell={halt.cell} reach={80}/> }
  for cottage in network.cottages key cottage.tenant.number {
    <Lamp cell={cottage.cell} reach={62}/>
  }
}

view Lamp(cell: Cell, reach: Int) {
  <circle cx={center(cell).x} cy={center(cell).y} r={reach}/>
}
