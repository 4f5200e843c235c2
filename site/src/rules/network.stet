// How the pieces of a layout join up. All of it is worked out from the layout, so the player never
// has to choose a curve or set any points.
import ./grid { Cell, Side }
import ./layout { HaltNumber, Layout }
import ./musician { Musician, bassist }
import ./valley

// How many squares a musician will walk to a halt.
pub const longest_walk = 2

// The sections from a halt to a platform, including both.
pub type Route = List<Cell> where it.size >= 2

// A halt is a dead end with one way out, so a train that stands there blocks no other.
pub data Halt { key number: HaltNumber, cell: Cell, exit: Side?, route: Route? }

pub data Cottage { tenant: Musician, cell: Cell, halt: HaltNumber? }

pub type Network {
  pub readonly layout: Layout,
  pub readonly halts: List<Halt>,
  pub readonly cottages: List<Cottage>,
}
  // Each route follows the rails from its halt to a platform.
  claim every halt in @halts { is_well_routed(@layout, halt) }
  claim every cottage in @cottages { cottage.tenant != bassist }
  // The landscape beside each cottage decides what its tenant plays.
  claim every it in @cottages { valley.instrument_at(it.cell) == it.tenant.instrument }

spec fn is_well_routed(layout: Layout, halt: Halt) -> Bool {
  route = halt.route else return true
  route[0] == halt.cell and leads_to_platform(route) and is_laid(layout, route)
}

spec fn is_platform(cell: Cell) -> Bool {
  any side: Side { cell == valley.platform(side) }
}

spec fn are_neighbors(a: Cell, b: Cell) -> Bool {
  (a.column - b.column).abs() + (a.row - b.row).abs() == 1
}

pub spec fn leads_to_platform(route: Route) -> Bool {
  is_platform(route[route.size - 1])
    and every i in 1..route.size { are_neighbors(route[i - 1], route[i]) }
}

// Whether there's track on every square between the route's ends.
pub spec fn is_laid(layout: Layout, route: Route) -> Bool {
  every i in 1..route.size - 1 { layout.has_track(route[i]) }
}

spec fn is_on_rails(layout: Layout, cell: Cell, distance: Int) -> Bool {
  if distance == 0 { is_platform(cell) } else { distance > 0 and layout.has_track(cell) }
}

// Of the halts within a walk, one with a line beats one without, and after that the nearest wins.
spec fn is_best_halt(halts: [Halt], cottage: Cell, chosen: HaltNumber?) -> Bool {
  number = chosen else return every it in halts { it.cell.steps_to(cottage) > longest_walk }
  any halt in halts {
    halt.number == number and halt.cell.steps_to(cottage) <= longest_walk and every other in halts {
      other.cell.steps_to(cottage) > longest_walk or is_no_worse(halt, other, cottage)
    }
  }
}

spec fn is_no_worse(halt: Halt, other: Halt, cottage: Cell) -> Bool {
  if (halt.route is none) != (other.route is none) { return other.route is none }
  halt.cell.steps_to(cottage) <= other.cell.steps_to(cottage)
}

pub fn Network.new(layout: Layout) -> Network {
  claim every it in result.cottages { is_best_halt(result.halts, it.cell, it.halt) }

  distances = distances_to_junction(layout)
  var halts = List<Halt>(), cottages = List<Cottage>()
  for cell, piece in layout.pieces {
    :halt(number) = piece else continue
    exit = best_exit(layout, distances, cell)
    halts.push(Halt { number, cell, exit, route: route_from(distances, cell, exit) })
  }

  halts.sort_by(halt => halt.number)

  for cell, piece in layout.pieces {
    :cottage(number) = piece else continue
    instrument = valley.instrument_at(cell) else panic("a cottage was built in open meadow")
    tenant = Musician { number, instrument }
    cottages.push(Cottage { tenant, cell, halt: nearest_halt(halts, cell) })
  }

  cottages.sort_by(cottage => cottage.tenant.number)

  Network { layout, halts, cottages }
}

// How far each platform, and each square of track that leads to one, is from the nearest platform.
fn distances_to_junction(layout: Layout) -> Map<Cell, Int> {
  claim every cell, distance in result { is_on_rails(layout, cell, distance) }

  var distances = Map<Cell, Int>(), frontier = Deque<(Cell, Int)>()
  for side in Side.all { frontier.push_back((valley.platform(side), 0)) }

  while frontier.pop_front() is some((cell, distance)) {
    invariant every entry in frontier { is_on_rails(layout, entry.0, entry.1) }

    if distances.has(cell) { continue }
    distances[cell] = distance
    for side in Side.all {
      next = cell.beside(side)
      if layout.has_track(next) { frontier.push_back((next, distance + 1)) }
    }
  }

  distances
}

// A halt turns to face whichever neighboring track is closest to the junction.
fn best_exit(layout: Layout, distances: Map<Cell, Int>, halt: Cell) -> Side? {
  exits = Side.all.filter(side => layout.has_track(halt.beside(side)))
  exits.min_by(side => distances.get(halt.beside(side)) else Int.max_value())
}

// Each step depends only on the square that it's taken from, so routes that meet stay together.
fn route_from(distances: Map<Cell, Int>, halt: Cell, exit: Side?) -> Route? {
  proved require every _, distance in distances { distance >= 0 }
  claim if result is some(route) {
    route[0] == halt and every i in 1..route.size {
      are_neighbors(route[i - 1], route[i]) and distances.get(route[i]) == route.size - 1 - i
    }
  }

  var here = halt.beside(try exit)
  var route: List<Cell> = [halt, here]
  for left in reverse 0..(try distances.get(here)) {
    invariant here == route[route.size - 1] and route.size >= 2
    invariant every i in 1..route.size {
      are_neighbors(route[i - 1], route[i]) and distances.get(route[i]) == left + route.size - 1 - i
    }

    onward = Side.all.first_where(side => distances.get(here.beside(side)) == left)
    here = here.beside(onward else panic("every square has a neighbor that's one step closer"))
    route.push(here)
  }

  Route.of(route)
}

// A musician would rather walk further than wait at a halt that has no trains.
fn nearest_halt(halts: [Halt], cottage: Cell) -> HaltNumber? {
  claim is_best_halt(halts, cottage, result)

  in_reach = halts.filter(halt => halt.cell.steps_to(cottage) <= longest_walk)
  in_reach.min_by(halt => (halt.route is none, halt.cell.steps_to(cottage)))?.number
}

pub fn Network.halt(self, number: HaltNumber) -> Halt? {
  @halts.first_where(halt => halt.number == number)
}

// The way that a cottage's tenant travels to the junction, if there is one.
pub fn Network.route_for(self, cottage: Cottage) -> Route? { (try @halt(try cottage.halt)).route }

// Whether the rails on this square could run out over that side.
fn Network.opens(self, cell: Cell, side: Side) -> Bool {
  match @layout.pieces.get(cell) {
    some(:track) => true
    some(:halt(_)) => @halts.any(halt => halt.cell == cell and halt.exit == side)
    else => valley.platform(side) == cell
  }
}

// The sides over which this square's rails join its neighbors'.
pub fn Network.joins(self, cell: Cell) -> List<Side> {
  Side.all.filter(side => @opens(cell, side) and @opens(cell.beside(side), side.opposite()))
}

// Whether a train could still run from its halt to the end of a route that it was given earlier.
pub fn Network.is_intact(self, halt: HaltNumber, route: Route) -> Bool {
  claim result == (is_laid(@layout, route) and @halt(halt)?.cell == route[0])

  for i in 1..route.size - 1 {
    if not @layout.has_track(route[i]) { return false }
  }

  @halt(halt)?.cell == route[0]
}

// A halt goes on facing the route that its train is using, and only turns once that's home.
pub fn Network.with_halts_facing(self, routes: [Route]) -> Network {
  halts = @halts.map(halt => {
    route = routes.first_where(route => route[0] == halt.cell) else return halt
    Halt { ..halt, exit: halt.cell.side_toward(route[1]) }
  })

  Network { ..self, halts }
}
