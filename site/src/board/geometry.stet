// Where things are drawn on the board.
import math { pi }
import ../rules/grid { Cell, Side }
import ../rules/network { Route }

pub const square = 60.0
pub const width = square * F64(grid.columns)
pub const height = square * F64(grid.rows)

const half = square / 2.0

pub data Point { x: F64, y: F64 }
pub Point is vector

pub fn Point.pair(self) -> Text { "{@x.round_to(1)} {@y.round_to(1)}" }

pub fn Point.degrees(self) -> F64 { @y.atan2(@x).to_degrees().round_to(1) }

pub fn center(cell: Cell) -> Point {
  Point { x: F64(cell.column) + 0.5, y: F64(cell.row) + 0.5 } * square
}

pub fn direction(side: Side) -> Point { Point { x: F64(side.across), y: F64(side.down) } }

// The transform that moves a drawing from the origin to a square.
pub fn on_square(cell: Cell) -> Text { "translate({center(cell).pair()})" }

// The path of the track on a square, moved sideways by `offset`. Each side joins every other.
pub fn track_path(cell: Cell, joins: [Side], offset: F64) -> Text {
  if joins.is_empty() { return straight(cell, :west, 18.0, 18.0, offset) }
  if joins is [only] { return straight(cell, only, half, 22.0, offset) }

  var path = ""
  for i, from in joins {
    for to in joins[..i] {
      is_straight = to == from.opposite()
      path.add(
        if is_straight {
          straight(cell, from, half, half, offset)
        } else {
          curve(cell, from, to, offset)
        }
      )
    }
  }

  path
}

// A line that starts `before` the middle of the square, toward one side, and ends `beyond` it.
fn straight(cell: Cell, from: Side, before: F64, beyond: F64, offset: F64) -> Text {
  along = direction(from)
  middle = center(cell) + Point { x: along.y, y: along.x } * offset
  "M{(middle + along * before).pair()}L{(middle - along * beyond).pair()}"
}

fn curve(cell: Cell, from: Side, to: Side, offset: F64) -> Text {
  radius = half + offset
  sweep = if from.across * to.down - from.down * to.across < 0 { 1 } else { 0 }
  (start, end) = (on_curve(cell, from, to, radius, 0.0), on_curve(cell, from, to, radius, 1.0))
  "M{start.pair()}A{radius} {radius} 0 0 {sweep} {end.pair()}"
}

// A curve is a quarter of a circle round the corner between its two sides.
fn on_curve(cell: Cell, from: Side, to: Side, radius: F64, part: F64) -> Point {
  corner = center(cell) + (direction(from) + direction(to)) * half
  angle = part * pi / 2.0
  corner - (direction(to) * angle.cos() + direction(from) * angle.sin()) * radius
}

// A whole number of sections along a route is the middle of a square.
fn point_along(route: Route, sections: F64) -> Point {
  last = route.size - 1
  at = sections.round().to_int_clamped(0, last)
  (cell, past_middle) = (route[at], sections - F64(at))
  to = if at < last { cell.side_toward(route[at + 1]) } else { route[at - 1].side_toward(cell) }
  from = if at > 0 { cell.side_toward(route[at - 1]) } else { to.opposite() }
  if from == to.opposite() { return center(cell) + direction(to) * (past_middle * square) }
  on_curve(cell, from, to, half, past_middle + 0.5)
}

// The transform that puts a drawing on a route, with its right side toward the junction.
pub fn on_route(route: Route, sections: F64) -> Text {
  (back, front) = (point_along(route, sections - 0.12), point_along(route, sections + 0.12))
  "translate({((back + front) / 2.0).pair()}) rotate({(front - back).degrees()})"
}
