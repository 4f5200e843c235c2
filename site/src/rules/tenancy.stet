// Who gets a new cottage. The box has twelve, and each has its tenant's name on it.
import ./grid { Cell }
import ./layout { Layout }
import ./musician { CottageNumber, max_cottages }
import ./valley

// A cottage that has been lifted, and the square that it stood on.
pub data Lifted { number: CottageNumber, cell: Cell }

// The cottages that stand in `before` but not in `after`, in reading order.
pub fn lifted_between(before: Layout, after: Layout) -> List<Lifted> {
  var gone = List<Lifted>()
  for cell in grid.cells {
    some(:cottage(number)) = before.pieces.get(cell) else continue
    if after.pieces.get(cell) != before.pieces.get(cell) { gone.push(Lifted { number, cell }) }
  }

  gone
}

// The cottage for a square, or none if the box is empty. `lifted` has those that have gone since
// the last bar line, in order.
pub fn cottage_for(built: Layout, cell: Cell, lifted: [Lifted]) -> CottageNumber? {
  alike = lifted.filter(
    it => not built.has(:cottage(it.number))
      and valley.instrument_at(it.cell) == valley.instrument_at(cell)
  )
  if alike.last_where(it => it.cell == cell) is some(own) { return own.number }
  if alike.last() is some(latest) { return latest.number }

  // A newcomer takes a name that was just lifted only if the box has no other.
  var first_kept: CottageNumber? = none
  for number in 0..max_cottages {
    if built.has(:cottage(number)) { continue }
    if not lifted.any(it => it.number == number) { return number }
    if first_kept is none { first_kept = number }
  }

  first_kept
}

// A new cottage takes nobody's name from a cottage that's standing. Nor does it give one that was
// just lifted to the player of another instrument, unless the box has no other.
pub spec fn wrongs_nobody(
  before: Layout,
  lifted: [Lifted],
  cell: Cell,
  given: CottageNumber,
) -> Bool {
  is_unclaimed = every it in lifted { it.number != given }
  is_moving_house = any it in lifted {
    it.number == given and valley.instrument_at(it.cell) == valley.instrument_at(cell)
  }

  is_box_bare = every number in 0..max_cottages {
    before.has(:cottage(number)) or lifted.any(it => it.number == number)
  }

  not before.has(:cottage(given)) and (is_unclaimed or is_moving_house or is_box_bare)
}
