// Whole evenings on random railways, which change at random as they are played.
import random
import ./bill
import ./chart { Bar }
import ./evening { Evening }
import ./grid { Side }
import ./layout { BuildingTool, HaltNumber, Layout }
import ./musician { Musician, bassist }
import ./network { Network }
import ./railway { Train }
import ./timetable { Timetable }
import ./valley

// The test changes `layout`, and the evening hears of that by `follow`, as it does on the page.
data Trial { rng: random.Rng, layout: Layout, evening: Evening }

fn Trial.new(seed: Int) -> Trial {
  var rng = random.new(seed), layout = Layout()
  for _ in 0..4 { scribble(edit layout, edit rng, :track, 60) }
  for _ in 0..30 {
    scribble(edit layout, edit rng, if rng.chance(0.4) { :halt } else { :cottage }, 3)
  }

  Trial { rng, layout, evening: Evening(Network(layout)) }
}

// Drags a tool about at random. Track starts from a platform, so that most halts get a line.
fn scribble(edit layout: Layout, edit rng: random.Rng, tool: BuildingTool, length: Int) {
  var cell = grid.cells[rng.below(grid.cells.size)]
  if tool == :track { cell = valley.approach(Side.all[rng.below(4)]) }
  for _ in 0..length {
    if layout.refusal(tool, cell) is none { layout.apply(tool, cell, []) }
    cell = cell.beside(Side.all[rng.below(4)])
  }
}

fn Trial.build_or_lift(edit self) {
  tool = BuildingTool.all[@rng.below(BuildingTool.all.size)]
  scribble(edit @layout, edit @rng, tool, 8)
}

fn Trial.change_a_timetable(edit self) {
  halts = Network(@layout).halts
  if halts.is_empty() { return }
  @layout.set_timetable(halts[@rng.below(halts.size)].cell, Timetable {
    first_train: if @rng.chance(0.5) { 0 } else { 4 * @rng.below(46) },
    layover: 16 + 4 * @rng.below(13),
    waits_for_solos: @rng.chance(0.6),
  })
}

fn Trial.begin_with_timetables(edit self, changes: Int) {
  for _ in 0..changes { @change_a_timetable() }
  @evening = Evening(Network(@layout))
}

fn Trial.follow(edit self) { @evening.follow(Network(@layout)) }

// Plays the evening to its end, with the checks that every evening has to pass. `on_each_beat` also
// gets the evening as it was a beat earlier.
fn Trial.play(edit self, most_beats: Int, on_each_beat: fn(edit Trial, Evening)) {
  while not @evening.is_last_bar {
    before = copy @evening
    @evening.advance()
    expect @evening.now < most_beats
    on_each_beat(edit self, before)
    expect_safe_trains(@evening)
  }

  expect_fair_solos(@evening.bars)
  expect_everyone_has_played(@evening)
}

// Each train is drawn on joined rails and clear of the others, and has a seat for everyone aboard.
fn expect_safe_trains(evening: Evening) {
  trains = evening.service.railway.trains
  rails = evening.service.network.with_halts_facing(trains.map(train => train.route))
  var covered = Set<grid.Cell>()
  for train in trains {
    position = train.position(F64(evening.now) + 0.5)
    behind = train.route[position.floor().to_int() else panic("a position is a number")]
    ahead = train.route[position.ceil().to_int() else panic("a position is a number")]
    expect behind == ahead or rails.joins(behind).has(behind.side_toward(ahead))
    expect not covered.has(behind) and not covered.has(ahead)
    for cell in [behind, ahead] { covered.add(cell) }
    expect evening.service.villagers.count(villager => villager.is_aboard(train)) <= 3
  }
}

// Checks the brief's rules from the log alone, without the band's own record of who has waited.
fn expect_fair_solos(bars: [Bar]) {
  var waited = Map<Musician, Int>()
  for index, bar in bars {
    soloist = bar.soloist else panic("the bassist is always there")
    waited = Map.of(bar.players, player => (player, waited.get(player) else 0))
    if index % 4 == 0 or bar.soloist != bars[index - 1].soloist {
      expect waited.get(soloist) == waited.values().max()
    }

    for player in bar.players { waited.get_or_insert(player, 0) += 1 }
    waited[soloist] = 0
  }
}

fn expect_everyone_has_played(evening: Evening) {
  expect evening.service.villagers.all(villager => villager.place == :home)
  for cottage in evening.service.network.cottages {
    has_played = evening.bars.any(bar => bar.players.has(cottage.tenant))
    expect has_played or evening.service.network.route_for(cottage) is none
  }
}

test "however the layout is changed under the trains, everyone plays and gets home" {
  var trial = Trial(each(0..60))
  trial.play(2000, (it, _) => {
    if it.evening.now < 150 and it.rng.chance(0.3) {
      it.build_or_lift()
      it.follow()
    }
  })
}

// The next two work out whether a train should go on the beat after this one. They follow
// README.md's rules for timetables and requests, and keep their own numbers, apart from the code
// that they check.
fn should_set_out(evening: Evening, halt: HaltNumber, came_home: Int?) -> Bool {
  (now, timetable) = (evening.now + 1, evening.service.network.layout.timetables[halt])
  users = evening.service.villagers.filter(it => evening.service.halt_of(it.musician) == halt)
  is_anyone_away = users.any(it => it.place == :at_session)
  rest = if is_anyone_away { timetable.layover } else { 16 }
  now % 2 == 0
    and now >= timetable.first_train
    and (came_home.map(time => now - time >= rest) else true)
    and (is_anyone_away or users.any(it => it.place == :home and (now <= 180 or not it.has_been)))
}

fn should_leave_platform(evening: Evening, train: Train, asked: [Musician]) -> Bool {
  (now, bars, service) = (evening.now + 1, evening.bars, evening.service)
  bar = bars[bars.size - 1]
  queue = service.villagers
    .filter(it => service.halt_of(it.musician) == train.halt and bar.players.has(it.musician))
    .filter(it => it.since < train.leg_began)
    .sorted_by(it => it.since)
  now % 4 == 0 and queue[..min(3, queue.size)].all(it => {
    if asked.has(it.musician) { return false }
    if bar.soloist == it.musician { return now % 16 == 0 }
    visit = bars[(bars.find_last_where(past => not past.players.has(it.musician)) else 0)..]
    not service.network.layout.timetables[train.halt].waits_for_solos
      or visit.any(past => past.soloist == it.musician)
  })
}

test "however the timetables change, trains go just when they say, and everyone plays and gets home" {
  var trial = Trial(each(0..40)), came_home = Map<HaltNumber, Int>()
  (restlessness, is_building) = each((0.0, false), (0.2, false), (0.2, true))
  trial.begin_with_timetables(12)
  trial.play(3000, (it, before) => {
    for train in before.service.railway.trains {
      leg = it.evening.service.railway.train(train.halt)?.leg
      match train.leg {
        :at_halt => expect (leg == some(:outbound))
          == should_set_out(before, train.halt, came_home.get(train.halt))
        :at_junction => expect (leg == some(:homebound)) == should_leave_platform(before, train, [])
        :homebound => came_home[train.halt] = it.evening.now
        :outbound => {}
      }
    }

    if it.rng.chance(restlessness) {
      service = copy it.evening.service
      it.change_a_timetable()
      it.follow()
      expect it.evening.service.railway.trains == service.railway.trains
      expect it.evening.service.villagers == service.villagers
    }

    if is_building and it.evening.now < 200 and it.rng.chance(0.1) {
      it.build_or_lift()
      network = Network(it.layout)
      for train in it.evening.service.railway.trains {
        if not network.is_intact(train.halt, train.route) { _ = came_home.swap_remove(train.halt) }
      }

      it.follow()
    }
  })
}

// `asked` is the test's own list of requests, kept by README.md's rules. The chart is worked out
// again only after a press or a change.
test "whoever is asked, and whenever, trains wait just for them, and the chart comes true" {
  var trial = Trial(each(0..60)), asked = List<Musician>()
  is_building = each(false, true)
  changes = trial.rng.below(4)
  trial.begin_with_timetables(changes)
  var chart = trial.evening.chart()
  trial.play(3000, (it, before) => {
    for train in before.service.railway.trains.filter(train => train.leg == :at_junction) {
      has_left = it.evening.service.railway.train(train.halt)?.leg == some(:homebound)
      expect has_left == should_leave_platform(before, train, asked)
    }

    bar = copy it.evening.bars[it.evening.bars.size - 1]
    charted = chart[it.evening.bars.size - 1]
    expect bar.players == charted.players and bar.soloist == charted.soloist
    asked.retain(musician => bar.players.has(musician) and bar.soloist != musician)
    if it.evening.now < 260 and it.rng.chance(0.15) {
      entry = it.rng.choice(bill.entries(it.evening)) else panic("Walter is always on the bill")
      if asked.has(entry.musician) {
        asked.retain(musician => musician != entry.musician)
      } else if entry.activity == :playing and entry.musician != bassist {
        asked.push(entry.musician)
      }

      it.evening.toggle_request(entry.musician)
      chart = it.evening.chart()
    }

    if is_building and it.evening.now < 260 and it.rng.chance(0.05) {
      it.build_or_lift()
      it.change_a_timetable()
      it.follow()
      chart = it.evening.chart()
    }

    for player in bar.players { expect it.evening.band.is_asked(player) == asked.has(player) }
  })

  expect trial.evening.bars == chart
}
