import ./plan_text { layout_of }
import ./plans { long_way_round, network_of, one_village, shared_line, short_cut }

fn route_of(plan: [Text]) -> Route? { (try network_of(plan).halt(0)).route }

test "track joins its neighbors, a halt and a platform by itself" {
  network = network_of(shared_line)
  expect network.joins(Cell(3, 5)) == [:east]
  expect network.joins(Cell(6, 5)) == [:east, :south, :west]
  expect network.joins(Cell(7, 5)) == [:east, :west]
  expect network.joins(Cell(6, 8)) == [:north, :east]
  expect network.joins(Cell(7, 9)) == []
}

test "a route runs from the halt to the platform, unless there's a gap" {
  expect route_of(one_village) == List.filled_by(6, i => Cell(3 + i, 5))
  expect route_of(["", "", "", "", "", "...A==.="]) is none
}

test "a halt faces the shorter of two lines" {
  route = route_of(["", "", "......A===", "......=..=", "......=", "......=", "......=="])
  expect route == [Cell(6, 2), Cell(7, 2), Cell(8, 2), Cell(9, 2), Cell(9, 3), Cell(9, 4)]
}

test "no route runs through another halt" {
  expect route_of(["", "", "", "", "", ".A=B===="]) is none
}

test "a musician walks two squares at most, to the nearest halt that has trains" {
  network = network_of(["", "", "..c", ".a.....b", ".B.....", "...A====", "......C", ".....d"])
  expect network.cottages.map(it => it.halt) == [some(0), none, some(1), some(2)]
}

test "a route is broken by lifting its track or moving its halt, but not by a new branch" {
  route = route_of(one_village) else panic("the village has a line")
  expect network_of(shared_line).is_intact(0, route)
  expect not network_of(["", "", "", "", "", "...A=.=="]).is_intact(0, route)
  expect not network_of(["", "", "", "", "....A", "...B===="]).is_intact(0, route)
}

test "lifting any one square of a route breaks it" {
  route = route_of(one_village) else panic("the village has a line")
  var layout = layout_of(one_village)
  layout.apply(:lift, route[each(0..5)], [])
  expect not Network(layout).is_intact(0, route)
}

test "a halt's rails stay joined to a route that's in use, though there's now a shorter one" {
  route = route_of(long_way_round) else panic("the village has a line")
  network = network_of(short_cut)
  expect network.is_intact(0, route)
  expect network.with_halts_facing([route]).joins(Cell(3, 5)) == [:south]
  expect network.with_halts_facing([]).joins(Cell(3, 5)) == [:east]
}
