import ./layout { Piece }
import ./plan_text { layout_of }

// Nell lived by the woods at (1, 6), and Joss by the water at (4, 6). Otis and Ida are still there.
const lifted: List<Lifted> = [
  Lifted { number: 0, cell: Cell(1, 6) },
  Lifted { number: 3, cell: Cell(4, 6) },
]

test "the cottage that's previewed is the one that's built, whoever has been lifted" {
  (gone, column, number) = each((0, 5, 0), (1, 5, 3), (1, 2, 0), (2, 5, 3), (2, 4, 3), (2, 1, 0))
  var built = layout_of(["", "", "", "", "", "", "...b", ".c"])
  previewed = built.piece_for(:cottage, Cell(column, 6), lifted[..gone])
  built.apply(:cottage, Cell(column, 6), lifted[..gone])
  expect previewed == Piece.cottage(number) and built.pieces.get(Cell(column, 6)) == previewed
}

test "whatever has been lifted, there's a cottage to give unless all twelve are standing" {
  (street, is_full) = each(("..bc", false), (".abc.d", true))
  built = layout_of(["", "", ".efghijkl", "", "", "", street])
  expect (cottage_for(built, Cell(4, 6), lifted[..each(0..=2)]) is none) == is_full
}
