test "track runs from the middle of one side to the middle of another" {
  expect track_path(Cell(1, 0), [:east, :west], 0.0) == "M60 30L120 30"
  expect track_path(Cell(1, 0), [:south, :west], 0.0) == "M60 30A30 30 0 0 1 90 60"
  expect track_path(Cell(1, 0), [:south, :west], 5.0) == "M60 25A35 35 0 0 1 95 60"
}

test "a train follows the rails round a bend" {
  route: Route = [Cell(0, 0), Cell(1, 0), Cell(1, 1)]
  expect on_route(route, 0.0) == "translate(30 30) rotate(0)"
  expect on_route(route, 1.0) == "translate(80.8 39.2) rotate(45)"
  expect on_route(route, 2.0) == "translate(90 90) rotate(90)"
}
