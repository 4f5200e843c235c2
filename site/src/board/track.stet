// The rails, on their sleepers, ballast and bridges.
import ../rules/grid { Cell, Side }
import ../rules/network { Network }
import ../rules/valley
import ./geometry

const half_gauge = 5.0

data Section { cell: Cell, joins: List<Side> }

pub view Track(network: Network) {
  live sections = sections_of(network)
  live bridges = @sections.filter(section => valley.ground_at(section.cell) == :water)

  <path class="parapet" d={path_of(@bridges, 0.0)}/>
  <path class="ballast" d={path_of(@sections, 0.0)}/>
  <path class="deck" d={path_of(@bridges, 0.0)}/>
  <path class="sleepers" d={path_of(@sections, 0.0)}/>
  <path class="rails" d={path_of(@sections, half_gauge) + path_of(@sections, -half_gauge)}/>
}

fn sections_of(network: Network) -> List<Section> {
  var sections = Side.all.map(side => Section { cell: valley.platform(side), joins: [side] })
  for cell, piece in network.layout.pieces {
    if piece is not :cottage(_) { sections.push(Section { cell, joins: network.joins(cell) }) }
  }

  sections
}

fn path_of(sections: [Section], offset: F64) -> Text {
  sections.map(section => geometry.track_path(section.cell, section.joins, offset)).join("")
}
