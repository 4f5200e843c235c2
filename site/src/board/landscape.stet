// The meadow, water, woods and hills.
import random
import ../rules/grid { Cell, Side }
import ../rules/layout { Layout }
import ../rules/valley { Ground, ground_at }
import ./geometry { Point, center, on_square }

pub view Terrain() {
  <rect class="meadow" width={geometry.width} height={geometry.height}/>
  <path class="mown" d={mown_squares()}/>
  <path class="tufts" d={scatter(1, 150, "l-2 -4m2 4v-6m0 6l3 -4")}/>
  <path class="daisies" d={scatter(2, 70, "h.1m5 3h.1m-7 3h.1")}/>
  <path class="patch heath" d={patch(:hills)}/>
  <path class="patch shade" d={patch(:woods)}/>
  <path class="patch shore" d={patch(:water)}/>
  <path class="patch shallows" d={patch(:water)}/>
  <path class="patch deeps" d={patch(:water)}/>
}

// Alternate squares are a shade lighter, which shows the grid without drawing lines.
fn mown_squares() -> Text {
  squares = grid.cells.filter(cell => (cell.column + cell.row) % 2 == 0)
  squares.map(cell => "M{center(cell).pair()}m-30 -30h60v60h-60z").join("")
}

fn scatter(seed: Int, count: Int, shape: Str) -> Text {
  var rng = random.new(seed), path = ""
  for _ in 0..count {
    spot = Point { x: rng.float() * geometry.width, y: rng.float() * geometry.height }
    path.add("M{spot.pair()}{shape}")
  }

  path
}

// Lines between neighboring squares of one ground. A thick, round stroke makes them a soft blob.
fn patch(ground: Ground) -> Text {
  var path = ""
  for cell in grid.cells.filter(cell => ground_at(cell) == ground) {
    var ends = Side.all.map(side => cell.beside(side)).filter(next => runs_on(ground, next))
    ends.push(cell)

    // A diagonal fills the middle of a block of four.
    for next in [cell.beside(:east), cell.beside(:west)] {
      block = [next, cell.beside(:south), next.beside(:south)]
      if block.all(other => runs_on(ground, other)) { ends.push(next.beside(:south)) }
    }

    for end in ends { path.add("M{center(cell).pair()}L{center(end).pair()}") }
  }

  path
}

fn runs_on(ground: Ground, cell: Cell) -> Bool {
  ground_at(cell) == ground or not cell.is_on_board()
}

// What stands on each square. Track clears a way through the trees, and cuts through the hills.
pub view Features(layout: Layout) {
  for index, cell in grid.cells key index {
    ground = ground_at(cell)
    if ground is :meadow | :junction { continue }
    variety = (cell.column * 7 + cell.row * 5) % 3
    <g transform="{on_square(cell)} scale({if index % 2 == 0 { 1 } else { -1 }} 1)">
      match (ground, layout.has_track(cell)) {
        (:woods, false) => {
          <Tree x={-13 + variety * 3} y={-8} kind={variety}/>
          <Tree x={15} y={2 - variety * 3} kind={(variety + 1) % 3}/>
          <Tree x={-4 - variety * 2} y={21} kind={(variety + 2) % 3}/>
        }
        (:woods, true) => <path class="bushes" d="M-23 -23h.1M24 -22h.1M-22 24h.1M23 23h.1"/>
        (:hills, false) => <Hill size={0.95 + F64(variety) * 0.12}/>
        (:hills, true) => <path
          class="crag"
          d="M-30 -16l7 -14 9 13zM15 -17l8 -12 7 13zM-30 29l8 -13 8 13zM14 29l9 -14 7 14z"
        />
        else => <path
          class="ripples"
          d="M{-16 + variety * 4} -6q4 3 8 0t8 0M0 {7 + variety * 2}q3 3 6 0t6 0"
        />
      }
    </g>
  }
}

view Tree(x: Int, y: Int, kind: Int) {
  <g class="tree-{kind}" transform="translate({x} {y})">
    <ellipse class="shadow" cy="2" rx="12" ry="4.5"/>
    <path class="trunk" d="M0 2v-10"/>
    if kind == 0 {
      <path class="leaves" d="M0 -34l9 14h-4l8 15h-26l8 -15h-4z"/>
      <path class="sunlit" d="M0 -34v29h-13l8 -15h-4z"/>
    } else {
      <circle class="leaves" cy="-16" r="13"/>
      <circle class="sunlit" cx="-3.5" cy="-19.5" r="7.5"/>
    }
  </g>
}

view Hill(size: F64) {
  <g transform="translate(0 20) scale({size})">
    <ellipse class="shadow" rx="32" ry="6"/>
    <path class="crag" d="M-31 0l13 -27 5 4 11 -23 14 22 6 -6 13 30q-31 7 -62 0z"/>
    <path class="shadow" d="M-2 -46l14 22 6 -6 13 30q-12 3 -25 3.5l-6 -17 4 -9z"/>
    <path class="summit" d="M-2 -46l7.5 12 -5 -2 -3 4 -2 -4 -3.5 2z"/>
  </g>
}
