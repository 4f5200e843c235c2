import ./plans { network_of, one_village, shared_line }

fn all_sent_out(plan: [Text]) -> Railway {
  var railway = Railway()
  for index, halt in network_of(plan).halts {
    railway.add(halt.number, halt.route else panic("every halt has a line"), 0)
    railway.send_out(index, 0)
  }

  railway
}

fn move_all(edit railway: Railway, times: Int) {
  for _ in 0..times {
    for index in 0..railway.trains.size { railway.move(index, 0) }
  }
}

fn positions(railway: Railway) -> List<(Leg, Cell)> {
  railway.trains.map(train => (train.leg, train.route[train.to]))
}

test "a train runs to the junction a section at a time, and waits there to be sent home" {
  var railway = all_sent_out(one_village)
  move_all(edit railway, 2)
  expect positions(railway) == [(:outbound, Cell(5, 5))]
  move_all(edit railway, 20)
  expect positions(railway) == [(:at_junction, Cell(8, 5))]
  railway.send_home(0, 0)
  move_all(edit railway, 6)
  expect positions(railway) == [(:at_halt, Cell(3, 5))]
}

test "a train waits short of shared track until the other has come back clear of it" {
  var railway = all_sent_out(shared_line)
  move_all(edit railway, 20)
  expect positions(railway) == [(:at_junction, Cell(8, 5)), (:outbound, Cell(6, 6))]
  expect railway.trains.map(train => train.is_held_at_signal()) == [false, true]
  expect railway.trains.map(train => railway.signal_for(train)) == [some(3), some(4)]

  // The first train's tail is still on the points.
  railway.send_home(0, 0)
  move_all(edit railway, 3)
  expect positions(railway) == [(:homebound, Cell(5, 5)), (:outbound, Cell(6, 6))]
  move_all(edit railway, 1)
  expect positions(railway) == [(:homebound, Cell(4, 5)), (:outbound, Cell(6, 5))]
}

test "of two trains that reach the points together, only one goes on" {
  var railway = all_sent_out(["", "", "", "", "", "....B===", "......=", "......A"])
  move_all(edit railway, 2)
  expect positions(railway) == [(:outbound, Cell(6, 5)), (:outbound, Cell(5, 5))]
}

test "trains for different platforms never wait for each other" {
  var railway = all_sent_out(["", "", "", "", "", "...A====...====B"])
  move_all(edit railway, 6)
  expect positions(railway) == [(:at_junction, Cell(8, 5)), (:at_junction, Cell(10, 5))]
}

test "a train holds all the way to the platform before it enters shared track" {
  var railway = all_sent_out(shared_line)
  move_all(edit railway, 2)
  expect railway.trains[0].reach == 2
  move_all(edit railway, 1)
  expect railway.trains[0].reach == 5
}

test "between moves, a train slides from the section that it's leaving to the one it's entering" {
  var railway = all_sent_out(one_village)
  times = [6.0, 6.5, 7.5]
  move_all(edit railway, 2)
  expect times.map(time => railway.trains[0].position(time)) == [1.0, 1.25, 1.75]
  move_all(edit railway, 20)
  expect times.map(time => railway.trains[0].position(time)) == [5.0, 5.0, 5.0]
  railway.send_home(0, 0)
  move_all(edit railway, 2)
  expect times.map(time => railway.trains[0].position(time)) == [4.0, 3.75, 3.25]
}
