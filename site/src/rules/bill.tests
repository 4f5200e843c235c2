import ./plans { network_of, shared_line }

test "the bill follows a musician from home to the session and back" {
  var evening = Evening(network_of(shared_line)), seen = List<Activity>()
  for _ in 0..100 {
    activity = entries(evening)[2].activity
    if seen.last() != activity { seen.push(activity) }
    evening.advance()
  }

  expect seen[..6] == [:traveling, :held, :traveling, :unpacking, :playing, :soloing]
  expect seen[seen.size - 2..] == [:leaving, :resting]
  expect entries(evening).map(entry => entry.journey) == [none, some(10), some(12)]
}

test "the bill says what a musician lacks" {
  var evening = Evening(network_of(shared_line))
  for _ in 0..12 { evening.advance() }
  evening.rebuild(network_of(["", "", ".c", "", ".ba", "...A"]))
  expect entries(evening).map(entry => entry.activity) == [:soloing, :stranded, :no_line, :no_halt]
}
