import ./plans { four_at_one_halt, network_of, one_village }

test "after ten o'clock, someone who has already been stays at home" {
  nell = Villager { ..Service(network_of(one_village)).villagers[0], has_been: true }
  expect nell.may_set_out(180) and not nell.may_set_out(181)
}

test "whoever has been at home longest gets a seat" {
  var service = Service(network_of(["", "", "", "", "", "..d"]))
  service.rebuild(network_of(four_at_one_halt), 5, [])
  service.run_trains(6)
  left_behind = service.villagers.filter(villager => villager.place == :home)
  expect left_behind.map(villager => villager.musician.name()) == ["Ida"]
}

test "a train that's out finishes its trip, and takes a new short cut on the next" {
  var service = Service(network_of(["", "", "", "", "..a", "...A=.==", "....=.=", "....==="]))
  service.run_trains(0)
  service.rebuild(network_of(["", "", "", "", "..a", "...A====", "....=.=", "....==="]), 1, [])
  var seen = List<(railway.Leg, Int)>()
  for now in 2..60 by 2 {
    service.run_trains(now)
    service.see_people_off(Band(), now)
    train = service.railway.trains[0]
    if seen.last()?.0 != train.leg { seen.push((train.leg, train.route.size - 1)) }
  }

  expect seen == [(:outbound, 9), (:at_junction, 9), (:homebound, 9), (:at_halt, 5), (:outbound, 5)]
}
