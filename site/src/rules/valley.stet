// The landscape, which never changes, and who it attracts.
import ./grid { Cell, Side }
import ./musician { Instrument }

pub type Ground = meadow | woods | water | hills | junction

const map: List<Text> = [
  "TTTT...TT....^^.^^^",
  "TTT.....T.....^..^^",
  "T.................^",
  "T....^^............",
  "......^.###..T.....",
  "TT......###..TT....",
  "T.......###......~~",
  "...~~..........~~~~",
  "~~~~~~.......~~~...",
  "~~...~~.....~~....T",
  "...^..~..^^.~...TTT",
]

pub fn ground_at(cell: Cell) -> Ground {
  if not cell.is_on_board() { return :meadow }
  match map[cell.row][cell.column] {
    'T' => :woods
    '~' => :water
    '^' => :hills
    '#' => :junction
    else => :meadow
  }
}

pub const bandstand = Cell(9, 5)

// The junction has a dead-end platform on each side of the bandstand.
pub fn platform(side: Side) -> Cell { bandstand.beside(side) }

// The square from which track runs into a platform.
pub fn approach(side: Side) -> Cell { platform(side).beside(side) }

// How many of the eight squares round `cell` have this ground.
fn count_around(cell: Cell, ground: Ground) -> Int {
  around = [(-1, -1), (0, -1), (1, -1), (-1, 0), (1, 0), (-1, 1), (0, 1), (1, 1)]
  around.count(((across, down)) => ground_at(Cell(cell.column + across, cell.row + down)) == ground)
}

// What the tenant of a cottage here would play. Nobody settles in open meadow.
pub fn instrument_at(cell: Cell) -> Instrument? {
  spec trees = count_around(cell, :woods)
  spec pools = count_around(cell, :water)
  spec peaks = count_around(cell, :hills)

  // The commonest landscape wins. In a tie, woods come before water, and water before hills.
  claim (result == some(:fiddle)) == (trees > 0 and trees >= pools and trees >= peaks)
  claim (result == some(:horn)) == (pools > 0 and pools > trees and pools >= peaks)
  claim (result == some(:drums)) == (peaks > 0 and peaks > trees and peaks > pools)

  inspired_by(count_around(cell, :woods), count_around(cell, :water), count_around(cell, :hills))
}

fn inspired_by(woods: Int, water: Int, hills: Int) -> Instrument? {
  most = max(woods, max(water, hills))
  if most <= 0 { return none }
  if woods == most { :fiddle } else if water == most { :horn } else { :drums }
}
