test "every timetable reads back from its code" {
  for first_train in 0..=180 by 4 {
    for layover in 16..=64 by 4 {
      for waits_for_solos in [false, true] {
        timetable = Timetable { first_train, layover, waits_for_solos }
        expect Timetable.from_code(timetable.code()) == timetable
      }
    }
  }
}

test "a code that's damaged, out of range or between two steps gives no timetable" {
  code = each(
    "",
    "leaves",
    "60,16",
    "60,16,0,0",
    "60,16,2",
    "60,,0",
    "60.0,16,0",
    "-4,16,0",
    "184,16,0",
    "62,16,0",
    "60,12,0",
    "60,68,0",
    "60,18,0",
    "99999999999999999999,16,0",
  )
  expect Timetable.from_code(code) is none
}
