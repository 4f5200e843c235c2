expect Cell(2, 2).path_to(Cell(4, 3)) == [Cell(3, 2), Cell(4, 2), Cell(4, 3)]
expect Cell(2, 2).steps_to(Cell(0, 3)) == 2

test "a path takes the fewest steps, and none is diagonal" (column: i8, row: i8) {
  var here = Cell(0, 0)
  path = here.path_to(Cell(column, row))
  expect path.size == Int(column).abs() + Int(row).abs()
  for next in path {
    expect Side.all.any(side => here.beside(side) == next and next.beside(side.opposite()) == here)
    here = next
  }

  expect here == Cell(column, row)
}
