// Whole evenings on random railways, which change at random as they are played.
import random
import ./bill
import ./chart { Bar }
import ./evening { Evening }
import ./grid { Side }
import ./layout { BuildingTool, HaltNumber, Layout }
import ./musician { Musician, bassist }
import ./network { Network }
import ./railway { Train }
import ./timetable { Timetable }
import ./valley

// Drags a tool about at random. Track starts from a platform, so that most halts get a line.
fn scribble(edit layout: Layout, edit rng: random.Rng, tool: BuildingTool, length: Int) {
  var cell = grid.cells[rng.below(grid.cells.size)]
  if tool == :track { cell = valley.approach(Side.all[rng.below(4)]) }
  for _ in 0..length {
    if layout.refusal(tool, cell) is none { layout.apply(tool, cell, []) }
    cell = cell.beside(Side.all[rng.below(4)])
  }
}

fn random_layout(edit rng: random.Rng) -> Layout {
  var layout = Layout()
  for _ in 0..4 { scribble(edit layout, edit rng, :track, 60) }
  for _ in 0..30 {
    scribble(edit layout, edit rng, if rng.chance(0.4) { :halt } else { :cottage }, 3)
  }

  layout
}

// Checks the brief's rules from the log alone, without the band's own record of who has waited.
fn expect_fair_solos(bars: [Bar]) {
  var waited = Map<Musician, Int>()
  for index, bar in bars {
    soloist = bar.soloist else panic("the bassist is always there")
    waited = Map.of(bar.players, player => (player, waited.get(player) else 0))
    if index % 4 == 0 or bar.soloist != bars[index - 1].soloist {
      expect waited.get(soloist) == waited.values().max()
    }

    for player in bar.players { waited.get_or_insert(player, 0) += 1 }
    waited[soloist] = 0
  }
}

// Each train is drawn on joined rails and clear of the others, and has a seat for everyone aboard.
fn expect_safe_trains(evening: Evening) {
  trains = evening.service.railway.trains
  rails = evening.service.network.with_halts_facing(trains.map(train => train.route))
  var covered = Set<grid.Cell>()
  for train in trains {
    position = train.position(F64(evening.now) + 0.5)
    behind = train.route[position.floor().to_int() else panic("a position is a number")]
    ahead = train.route[position.ceil().to_int() else panic("a position is a number")]
    expect behind == ahead or rails.joins(behind).has(behind.side_toward(ahead))
    expect not covered.has(behind) and not covered.has(ahead)
    for cell in [behind, ahead] { covered.add(cell) }
    expect evening.service.villagers.count(villager => villager.is_aboard(train)) <= 3
  }
}

test "however the layout is changed under the trains, everyone plays and gets home" {
  var rng = random.new(each(0..60))
  var layout = random_layout(edit rng)
  var evening = Evening(Network(layout))
  while not evening.is_last_bar {
    evening.advance()
    expect evening.now < 2000
    if evening.now < 150 and rng.chance(0.3) {
      scribble(edit layout, edit rng, BuildingTool.all[rng.below(BuildingTool.all.size)], 8)
      evening.follow(Network(layout))
    }

    expect_safe_trains(evening)
  }

  expect_fair_solos(evening.bars)
  expect_everyone_has_played(evening)
}

fn expect_everyone_has_played(evening: Evening) {
  expect evening.service.villagers.all(villager => villager.place == :home)
  for cottage in evening.service.network.cottages {
    has_played = evening.bars.any(bar => bar.players.has(cottage.tenant))
    expect has_played or evening.service.network.route_for(cottage) is none
  }
}

// The next two work out from the ticket's words, and from the log, whether a train should go on the
// beat after this one.
fn should_set_out(evening: Evening, halt: HaltNumber, came_home: Int?) -> Bool {
  (now, timetable) = (evening.now + 1, evening.service.network.layout.timetables[halt])
  users = evening.service.villagers.filter(it => evening.service.halt_of(it.musician) == halt)
  is_anyone_away = users.any(it => it.place == :at_session)
  rest = if is_anyone_away { timetable.layover } else { 16 }
  now % 2 == 0
    and now >= timetable.first_train
    and (came_home.map(time => now - time >= rest) else true)
    and (is_anyone_away or users.any(it => it.place == :home and (now <= 180 or not it.has_been)))
}

fn should_leave_platform(evening: Evening, train: Train, asked: [Musician]) -> Bool {
  (now, bars, service) = (evening.now + 1, evening.bars, evening.service)
  bar = bars[bars.size - 1]
  queue = service.villagers
    .filter(it => service.halt_of(it.musician) == train.halt and bar.players.has(it.musician))
    .filter(it => it.since < train.leg_began)
    .sorted_by(it => it.since)
  now % 4 == 0 and queue[..min(3, queue.size)].all(it => {
    if asked.has(it.musician) { return false }
    if bar.soloist == it.musician { return now % 16 == 0 }
    visit = bars[(bars.find_last_where(past => not past.players.has(it.musician)) else 0)..]
    not service.network.layout.timetables[train.halt].waits_for_solos
      or visit.any(past => past.soloist == it.musician)
  })
}

fn change_a_timetable(edit layout: Layout, edit rng: random.Rng) {
  halts = Network(layout).halts
  if halts.is_empty() { return }
  layout.set_timetable(halts[rng.below(halts.size)].cell, Timetable {
    first_train: if rng.chance(0.5) { 0 } else { 4 * rng.below(46) },
    layover: 16 + 4 * rng.below(13),
    waits_for_solos: rng.chance(0.6),
  })
}

test "however the timetables change, trains go just when they say, and everyone plays and gets home" {
  var rng = random.new(each(0..40))
  (restlessness, is_building) = each((0.0, false), (0.2, false), (0.2, true))
  var layout = random_layout(edit rng), came_home = Map<HaltNumber, Int>()
  for _ in 0..12 { change_a_timetable(edit layout, edit rng) }
  var evening = Evening(Network(layout))
  while not evening.is_last_bar {
    before = copy evening
    evening.advance()
    expect evening.now < 3000
    for train in before.service.railway.trains {
      leg = evening.service.railway.train(train.halt)?.leg
      match train.leg {
        :at_halt => expect (leg == some(:outbound))
          == should_set_out(before, train.halt, came_home.get(train.halt))
        :at_junction => expect (leg == some(:homebound)) == should_leave_platform(before, train, [])
        :homebound => came_home[train.halt] = evening.now
        :outbound => {}
      }
    }

    if rng.chance(restlessness) {
      (trains, villagers) = (copy evening.service.railway.trains, copy evening.service.villagers)
      change_a_timetable(edit layout, edit rng)
      evening.follow(Network(layout))
      expect evening.service.railway.trains == trains and evening.service.villagers == villagers
    }

    if is_building and evening.now < 200 and rng.chance(0.1) {
      scribble(edit layout, edit rng, BuildingTool.all[rng.below(BuildingTool.all.size)], 8)
      network = Network(layout)
      for train in evening.service.railway.trains {
        if not network.is_intact(train.halt, train.route) { _ = came_home.swap_remove(train.halt) }
      }

      evening.follow(network)
    }

    expect_safe_trains(evening)
  }

  expect_fair_solos(evening.bars)
  expect_everyone_has_played(evening)
}

// `asked` follows the ticket's words. The chart is worked out again only after a press or a change.
test "whoever is asked, and whenever, trains wait just for them, and the chart comes true" {
  var rng = random.new(each(0..60))
  is_building = each(false, true)
  var layout = random_layout(edit rng), asked = List<Musician>()
  for _ in 0..rng.below(4) { change_a_timetable(edit layout, edit rng) }
  var evening = Evening(Network(layout))
  var chart = evening.chart()
  while not evening.is_last_bar {
    before = copy evening
    evening.advance()
    expect evening.now < 3000
    for train in before.service.railway.trains.filter(it => it.leg == :at_junction) {
      has_left = evening.service.railway.train(train.halt)?.leg == some(:homebound)
      expect has_left == should_leave_platform(before, train, asked)
    }

    bar = copy evening.bars[evening.bars.size - 1]
    charted = chart[evening.bars.size - 1]
    expect bar.players == charted.players and bar.soloist == charted.soloist
    asked.retain(musician => bar.players.has(musician) and bar.soloist != musician)
    if evening.now < 260 and rng.chance(0.15) {
      entry = rng.choice(bill.entries(evening)) else panic("Walter is always on the bill")
      if asked.has(entry.musician) {
        asked.retain(musician => musician != entry.musician)
      } else if entry.activity == :playing and entry.musician != bassist {
        asked.push(entry.musician)
      }

      evening.toggle_request(entry.musician)
      chart = evening.chart()
    }

    if is_building and evening.now < 260 and rng.chance(0.05) {
      scribble(edit layout, edit rng, BuildingTool.all[rng.below(BuildingTool.all.size)], 8)
      change_a_timetable(edit layout, edit rng)
      evening.follow(Network(layout))
      chart = evening.chart()
    }

    for it in bar.players { expect evening.band.is_asked(it) == asked.has(it) }
    expect_safe_trains(evening)
  }

  expect evening.bars == chart
  expect_fair_solos(evening.bars)
  expect_everyone_has_played(evening)
}
