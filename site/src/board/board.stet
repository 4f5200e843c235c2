// The model railway, seen from above.
import ../rules/network { Network }
import ./buildings { Buildings, Footpaths, Forecourt, Names }
import ./geometry
import ./landscape { Features, Terrain }
import ./track { Track }

pub view Board(network: Network) {
  <div class="baseboard">
    <div class="layers">
      <svg
        class="scenery"
        viewBox="0 0 {geometry.width} {geometry.height}"
        role="img"
        aria-label="The valley"
      >
        <Terrain/>
        <Forecourt/>
        <Footpaths network={network}/>
        <Features layout={network.layout}/>
        <Track network={network}/>
        <Buildings network={network}/>
        <Names network={network}/>
      </svg>
    </div>
  </div>
}
