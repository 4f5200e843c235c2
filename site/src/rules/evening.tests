import random
import ./bill
import ./grid { Side }
import ./layout { BuildingTool, HaltNumber, Layout }
import ./plan_text { layout_of }
import ./plans {
  broken_line, four_at_one_halt, long_way_round, network_of, no_cottage, one_village, shared_line,
  short_cut, with_timetable,
}
import ./railway { Train }
import ./samples { whole_valley }
import ./timetable { Timetable }
import ./valley

expect [0, 65, 300, 361].map(clock_time) == ["7:00", "8:05", "12:00", "1:01"]

// The times between which a musician plays.
fn visits(bars: [Bar], name: Str) -> List<Text> {
  var found = List<Text>(), joined: Int? = none
  for index, bar in bars {
    is_playing = bar.players.any(player => player.name() == name)
    if is_playing and joined is none { joined = index }
    if not is_playing and joined.take() is some(first) {
      found.push("{clock_time(first * 4)}-{clock_time(index * 4)}")
    }
  }

  found
}

fn evening_at(plan: [Text], beat: Int) -> Evening {
  var evening = Evening(network_of(plan))
  for _ in 0..beat { evening.advance() }
  evening
}

test "with no railway, the bassist plays alone until eleven" {
  bars = evening_at([], 0).chart()
  expect bars.size == 61 and bars.all(bar => bar.players == [bassist] and bar.soloist == bassist)
}

// Five sections take ten minutes. The train leaves the junction at 7:14, is home at 7:24, rests
// until 7:40 and is back at 7:50. By then Nell has begun a solo, which ends at 8:04.
test "a musician joins on the bar after arriving, and the train home waits for her solo" {
  expect evening_at(one_village, 9).service.villagers[0].place == :riding_out(0)
  expect evening_at(one_village, 10).service.villagers[0].place == :at_session
  expect visits(evening_at(one_village, 0).chart(), "Nell")
    == ["7:12-8:04", "8:44-9:24", "10:04-10:44"]
}

test "a longer line means a later and longer visit" {
  plan: List<Text> = ["", "", "..A==", ".a..=", "....=", "....====", ""]
  expect visits(evening_at(plan, 0).chart(), "Nell")[0] == "7:20-8:20"
}

test "a train that shares a line comes once the other has cleared it" {
  bars = evening_at(shared_line, 0).chart()
  expect visits(bars, "Otis")[0].starts_with("7:28-")
  expect bars[..6].map(bar => bar.held_trains) == [0, 1, 1, 1, 1, 0]
}

test "a fourth villager waits for the next train, and takes over from the other three" {
  bars = evening_at(four_at_one_halt, 0).chart()
  expect bars[3].players.map(it => it.name()) == ["Walter", "Nell", "Otis", "Ida"]
  expect visits(bars, "Nell")[0] == "7:12-8:04" and visits(bars, "Joss")[0].starts_with("7:52-")
}

test "lifting the track under a train sends its passengers home" {
  var evening = evening_at(one_village, 5)
  evening.follow(network_of(broken_line))
  expect evening.service.railway.trains.is_empty() and visits(evening.chart(), "Nell") == []
}

test "a short cut from another side of a halt doesn't take off its train" {
  var evening = evening_at(long_way_round, 15)
  evening.follow(network_of(short_cut))
  expect evening.service.villagers[0].place == :riding_out(0)
  expect visits(evening.chart(), "Nell")[0].starts_with("7:20-")
}

test "a stranded musician plays until closing time, unless the line is mended" {
  var evening = evening_at(one_village, 20)
  evening.follow(network_of(broken_line))
  expect visits(evening.chart(), "Nell") == ["7:12-11:00"]
  evening.follow(network_of(one_village))
  expect visits(evening.chart(), "Nell")[0] == "7:12-7:36"
}

test "a musician whose cottage is lifted finishes the bar" {
  var evening = evening_at(one_village, 21)
  evening.follow(network_of([]))
  expect visits(evening.chart(), "Nell") == ["7:12-7:24"]
}

test "a village that's joined after the last train still gets one visit" {
  var evening = evening_at([], 231)
  evening.follow(network_of(one_village))
  expect visits(evening.chart(), "Nell") == ["11:04-11:44"]
}

// Her cottage goes at 7:11, after she has stepped off the train and before she can join in.
test "someone who left without playing hasn't been, and still gets a visit after ten" {
  var evening = evening_at(one_village, 11)
  evening.follow(network_of([]))
  play_until(edit evening, "10:51")
  evening.follow(network_of(one_village))
  expect visits(evening.chart(), "Nell") == ["11:04-11:44"]
}

// Her line is cut at 11:03, after she has stepped off the train and before she can join in.
test "someone who walks home without playing has still been, and doesn't set out again" {
  var evening = evening_at([], 231)
  evening.follow(network_of(one_village))
  play_until(edit evening, "11:03")
  expect evening.service.villagers[0].place == :at_session
  evening.follow(network_of(broken_line))
  play_until(edit evening, "11:04")
  evening.follow(network_of(one_village))
  expect not evening.is_last_bar and visits(evening.chart(), "Nell") == []
}

// Nell arrives on the bar line at 11:04, and the train from her new halt comes in at 11:06.
test "a musician whose cottage is moved while she travels isn't taken home before she's played" {
  var evening = evening_at([], 231)
  evening.follow(network_of(["", "", "", "", ".a", "..A=====...======B", "................b"]))
  for _ in 0..4 { evening.advance() }
  evening.follow(network_of([
    "", "", "", "", "...............a", "..A=====...======B", "................b",
  ]))
  expect visits(evening.chart(), "Nell").map(visit => visit[..5]) == ["11:08"]
}

fn nells_line(timetable: Timetable) -> List<Text> {
  with_timetable(one_village, "Bowfield", timetable)
}

test "a train stands at its halt until its First train" {
  evening = evening_at(nells_line(Timetable { first_train: 60 }), 59)
  expect evening.service.railway.trains[0].leg == :at_halt
  expect visits(evening.chart(), "Nell") == ["8:12-8:52", "9:32-10:12"]
}

test "a First train that's put back lets a train finish its trip, but not set out to fetch" {
  var evening = evening_at(one_village, 6)
  trains = copy evening.service.railway.trains
  evening.follow(network_of(nells_line(Timetable { first_train: 120 })))
  expect evening.service.railway.trains == trains
  expect visits(evening.chart(), "Nell") == ["7:12-9:12", "9:52-10:44"]
}

test "a timetable that changes at 7:00 was set before the evening began, but not at 7:01" {
  late = nells_line(Timetable { first_train: 60 })
  (from, to) = each((one_village, late), (late, one_village))
  var evening = evening_at(from, 0)
  evening.follow(network_of(to))
  expect evening == evening_at(to, 0)

  evening = evening_at(from, 1)
  evening.follow(network_of(to))
  expect evening.service.railway == evening_at(from, 1).service.railway
}

test "track that's laid at 7:00 still gets its train on the next half bar" {
  var evening = evening_at(broken_line, 0)
  evening.follow(network_of(one_village))
  expect visits(evening.chart(), "Nell")[0] == "7:16-8:04"
}

test "a layover lengthens each visit, and not the time between them" {
  bars = evening_at(nells_line(Timetable { layover: 48 }), 0).chart()
  expect visits(bars, "Nell") == ["7:12-8:36", "9:16-10:28"]
}

test "a layover that's cut short sends the train out at its next chance" {
  var evening = evening_at(nells_line(Timetable { layover: 64 }), 60)
  evening.follow(network_of(one_village))
  for _ in 0..2 { evening.advance() }
  expect evening.service.villagers[0].place == :at_session
  expect evening.service.railway.trains[0].leg_began == 62
  expect visits(evening.chart(), "Nell")[..2] == ["7:12-8:16", "8:56-9:36"]
}

test "a new train has already rested, even if its layover is lengthened before it goes" {
  long_rest = Timetable { layover: 64 }
  var evening = evening_at(nells_line(long_rest), 30)
  evening.follow(network_of(broken_line))
  if each(false, true) { evening.follow(network_of(one_village)) }
  evening.follow(network_of(nells_line(long_rest)))
  for _ in 0..2 { evening.advance() }
  expect evening.service.railway.trains[0].leg_began == 32
  expect visits(evening.chart(), "Nell")[..2] == ["7:12-7:44", "8:24-9:56"]
}

const waiting = Timetable { waits_for_solos: true }
const slowest = Timetable { first_train: 180, layover: 64, waits_for_solos: true }

// The times at which a musician's solos begin.
fn solos(bars: [Bar], name: Str) -> List<Text> {
  spells = bill.spells(bars, bar => bar.soloist?.name() == name)
  spells.map(spell => clock_time(spell.start * 4))
}

test "a train that waits for solos gets Kofi his, and keeps Nell's train at its signal" {
  expect solos(evening_at(whole_valley, 0).chart(), "Kofi") == []
  bars = evening_at(with_timetable(whole_valley, "Uptempo", waiting), 0).chart()
  for name in ["Otis", "Kofi"] { expect visits(bars, name) == ["7:28-8:52", "10:04-11:16"] }
  expect solos(bars, "Otis") == ["8:20", "10:44"] and solos(bars, "Kofi") == ["8:36", "11:00"]
  expect visits(bars, "Nell") == ["7:12-7:52", "9:08-9:48"]
}

test "a train that's told to stop waiting leaves when the solo ends" {
  var evening = evening_at(with_timetable(whole_valley, "Uptempo", waiting), 88)
  evening.follow(network_of(whole_valley))
  expect visits(evening.chart(), "Otis")[0] == "7:28-8:36"
  expect evening.chart() == evening_at(whole_valley, 0).chart()
}

// Nell's solo is over at 7:32, and her train is back at 7:50.
test "a solo counts even if it came before the train was told to wait" {
  var evening = evening_at(whole_valley, 40)
  evening.follow(network_of(with_timetable(whole_valley, "Bowfield", waiting)))
  expect visits(evening.chart(), "Nell")[0] == "7:12-7:52"
}

test "the latest, slowest timetable still gets Nell a visit and a train home" {
  bars = evening_at(nells_line(slowest), 0).chart()
  expect visits(bars, "Nell") == ["10:12-11:40"] and clock_time(bars.size * 4) == "12:08"
}

// The first train brings three, and the second brings Joss and takes those three home.
test "someone whom the train has just brought doesn't hold it" {
  plan = with_timetable(four_at_one_halt, "Bowfield", waiting)
  bars = evening_at(plan, 0).chart()
  expect solos(bars, "Ida")[0] == "7:48" and visits(bars, "Ida")[0] == "7:12-8:04"
  expect solos(bars, "Joss")[0] == "8:20"
}

fn play_until(edit evening: Evening, time: Str) {
  while clock_time(evening.now) != time { evening.advance() }
}

fn press(edit evening: Evening, name: Str) {
  villager = evening.service.villagers.first_where(it => it.musician.name() == name)
  evening.toggle_request(villager?.musician else bassist)
}

fn asked_at(plan: [Text], time: Str, names: [Text]) -> Evening {
  var evening = evening_at(plan, 0)
  play_until(edit evening, time)
  for name in names { press(edit evening, name) }
  evening
}

test "a request keeps Nell's train for her second solo of the visit, unless it's taken back" {
  var evening = asked_at(one_village, "9:12", ["Nell"])
  expect visits(evening.chart(), "Nell") == ["7:12-8:04", "8:44-9:40"]
  expect solos(evening.chart(), "Nell")[2..] == ["8:52", "9:24"]
  press(edit evening, "Nell")
  expect evening == evening_at(one_village, 132)
}

test "a request gets Kofi his solo, and Otis plays on with him, but only on that visit" {
  bars = asked_at(whole_valley, "8:28", ["Kofi"]).chart()
  expect solos(bars, "Kofi")[0] == "8:36"
  for name in ["Otis", "Kofi"] { expect visits(bars, name) == ["7:28-8:52", "10:04-11:16"] }
  expect visits(bars, "Nell") == ["7:12-7:52", "9:08-9:48"]
}

test "a train that was waiting only for a request leaves on the bar line after it's taken back" {
  var evening = asked_at(whole_valley, "8:08", ["Mabel"])
  expect solos(evening.chart(), "Mabel")[0] == "8:20"
  expect visits(evening.chart(), "Mabel") == ["7:20-8:36", "9:32-10:28"]
  play_until(edit evening, "8:18")
  press(edit evening, "Mabel")
  expect solos(evening.chart(), "Otis")[0] == "8:20"
  expect visits(evening.chart(), "Mabel") == ["7:20-8:20", "9:16-10:12"]
}

test "asking someone whose solo was coming anyway changes nothing" {
  bars = asked_at(whole_valley, "7:52", ["Ida"]).chart()
  expect solos(bars, "Ida")[0] == "8:04" and bars == evening_at(whole_valley, 0).chart()
}

// Otis and Kofi came on the same train, and it's Otis who moved in first.
test "a request doesn't move anyone up the queue, even in a tie" {
  bars = asked_at(whole_valley, "7:28", ["Kofi"]).chart()
  expect solos(bars, "Otis")[0] == "8:20" and solos(bars, "Kofi")[0] == "8:36"
}

test "a request is forgotten with a cottage that's lifted, unless it's back within the bar" {
  var evening = asked_at(one_village, "9:12", ["Nell"])
  evening.follow(network_of(no_cottage))
  (back_at, later_visits): (Text, List<Text>) =
    each(("9:15", ["8:44-9:40"]), ("9:20", ["8:44-9:16", "10:04-10:44"]))
  play_until(edit evening, back_at)
  evening.follow(network_of(one_village))
  expect visits(evening.chart(), "Nell")[1..] == later_visits
}

test "someone who's stranded keeps a request and can take it back, but can't be asked afresh" {
  var evening = asked_at(one_village, "9:12", ["Nell"])
  evening.follow(network_of(broken_line))
  nell = evening.service.villagers[0].musician
  expect evening.band.is_asked(nell)
  for _ in 0..2 {
    press(edit evening, "Nell")
    expect not evening.band.is_asked(nell)
  }
}

// Walter has the solo from 11:00, and hers would come at 11:16.
test "a request doesn't keep someone who walks home at closing time" {
  var evening = asked_at(nells_line(slowest), "11:02", ["Nell"])
  expect evening.band.is_asked(evening.service.villagers[0].musician)
  evening.follow(network_of(broken_line))
  expect visits(evening.chart(), "Nell") == ["10:12-11:04"]
}

// Nell has had her solo from 8:52. Walter's turn comes between Ida's and her next.
test "a train waits for all its passengers who've been asked" {
  var evening = asked_at(four_at_one_halt, "9:12", ["Nell", "Ida"])
  bars = evening.chart()
  expect solos(bars, "Ida")[1] == "9:24" and solos(bars, "Nell")[2] == "9:56"
  for name in ["Nell", "Otis", "Ida"] { expect visits(bars, name)[1] == "8:44-10:12" }
  press(edit evening, "Nell")
  expect visits(evening.chart(), "Nell")[1] == "8:44-9:40"
}

test "a request doesn't hold a train that has just brought her" {
  evening = asked_at(four_at_one_halt, "7:52", ["Joss"])
  expect evening.band.players.any(player => player.is_asked)
  expect evening.chart() == evening_at(four_at_one_halt, 0).chart()
}

// Joss comes last, from a halt of his own. Once that's lifted, he's fourth in line at Bowfield.
test "a request doesn't hold a train that has no seat for her" {
  village: List<Text> = ["", "", "", ".b", ".ca", "...A====", "......=", ".....d="]
  var evening = asked_at(village + ["......B"], "7:40", ["Joss"])
  evening.follow(network_of(village))
  joss = evening.service.villagers[3].musician
  expect evening.band.is_asked(joss) and evening.service.halt_of(joss) == 0
  expect visits(evening.chart(), "Nell")[0] == "7:12-8:04"
  expect solos(evening.chart(), "Joss")[0] == "8:20"
}

test "Walter can't be asked, nor anyone who's away, unpacking, soloing or going home" {
  (time, name) = each(
    ("7:20", "Walter"),
    ("7:06", "Nell"),
    ("7:10", "Nell"),
    ("7:20", "Nell"),
    ("8:04", "Nell"),
    ("8:20", "Nell"),
  )
  expect asked_at(one_village, time, [name]) == asked_at(one_village, time, [])
}

// Drags a tool about at random. Track starts from a platform, so that most halts get a line.
fn scribble(edit layout: Layout, edit rng: random.Rng, tool: BuildingTool, length: Int) {
  var cell = grid.cells[rng.below(grid.cells.size)]
  if tool == :track { cell = valley.approach(Side.all[rng.below(4)]) }
  for _ in 0..length {
    if layout.refusal(tool, cell) is none { layout.apply(tool, cell, []) }
    cell = cell.beside(Side.all[rng.below(4)])
  }
}

fn random_layout(edit rng: random.Rng) -> Layout {
  var layout = Layout()
  for _ in 0..4 { scribble(edit layout, edit rng, :track, 60) }
  for _ in 0..30 {
    scribble(edit layout, edit rng, if rng.chance(0.4) { :halt } else { :cottage }, 3)
  }

  layout
}

// Checks the brief's rules from the log alone, without the band's own record of who has waited.
fn expect_fair_solos(bars: [Bar]) {
  var waited = Map<Musician, Int>()
  for index, bar in bars {
    soloist = bar.soloist else panic("the bassist is always there")
    waited = Map.of(bar.players, player => (player, waited.get(player) else 0))
    if index % 4 == 0 or bar.soloist != bars[index - 1].soloist {
      expect waited.get(soloist) == waited.values().max()
    }

    for player in bar.players { waited.get_or_insert(player, 0) += 1 }
    waited[soloist] = 0
  }
}

// Each train is drawn on joined rails and clear of the others, and has a seat for everyone aboard.
fn expect_safe_trains(evening: Evening) {
  trains = evening.service.railway.trains
  rails = evening.service.network.with_halts_facing(trains.map(train => train.route))
  var covered = Set<grid.Cell>()
  for train in trains {
    position = train.position(F64(evening.now) + 0.5)
    behind = train.route[position.floor().to_int() else panic("a position is a number")]
    ahead = train.route[position.ceil().to_int() else panic("a position is a number")]
    expect behind == ahead or rails.joins(behind).has(behind.side_toward(ahead))
    expect not covered.has(behind) and not covered.has(ahead)
    for cell in [behind, ahead] { covered.add(cell) }
    expect evening.service.villagers.count(villager => villager.is_aboard(train)) <= 3
  }
}

test "however the layout is changed under the trains, everyone plays and gets home" {
  var rng = random.new(each(0..60))
  var layout = random_layout(edit rng)
  var evening = Evening(Network(layout))
  while not evening.is_last_bar {
    evening.advance()
    expect evening.now < 2000
    if evening.now < 150 and rng.chance(0.3) {
      scribble(edit layout, edit rng, BuildingTool.all[rng.below(BuildingTool.all.size)], 8)
      evening.follow(Network(layout))
    }

    expect_safe_trains(evening)
  }

  expect_fair_solos(evening.bars)
  expect_everyone_has_played(evening)
}

fn expect_everyone_has_played(evening: Evening) {
  expect evening.service.villagers.all(villager => villager.place == :home)
  for cottage in evening.service.network.cottages {
    has_played = evening.bars.any(bar => bar.players.has(cottage.tenant))
    expect has_played or evening.service.network.route_for(cottage) is none
  }
}

// The next two work out from the ticket's words, and from the log, whether a train should go on the
// beat after this one.
fn should_set_out(evening: Evening, halt: HaltNumber, came_home: Int?) -> Bool {
  (now, timetable) = (evening.now + 1, evening.service.network.layout.timetables[halt])
  users = evening.service.villagers.filter(it => evening.service.halt_of(it.musician) == halt)
  is_anyone_away = users.any(it => it.place == :at_session)
  rest = if is_anyone_away { timetable.layover } else { 16 }
  now % 2 == 0
    and now >= timetable.first_train
    and (came_home.map(time => now - time >= rest) else true)
    and (is_anyone_away or users.any(it => it.place == :home and (now <= 180 or not it.has_been)))
}

fn should_leave_platform(evening: Evening, train: Train, asked: [Musician]) -> Bool {
  (now, bars, service) = (evening.now + 1, evening.bars, evening.service)
  bar = bars[bars.size - 1]
  queue = service.villagers
    .filter(it => service.halt_of(it.musician) == train.halt and bar.players.has(it.musician))
    .filter(it => it.since < train.leg_began)
    .sorted_by(it => it.since)
  now % 4 == 0 and queue[..min(3, queue.size)].all(it => {
    if asked.has(it.musician) { return false }
    if bar.soloist == it.musician { return now % 16 == 0 }
    visit = bars[(bars.find_last_where(past => not past.players.has(it.musician)) else 0)..]
    not service.network.layout.timetables[train.halt].waits_for_solos
      or visit.any(past => past.soloist == it.musician)
  })
}

fn change_a_timetable(edit layout: Layout, edit rng: random.Rng) {
  halts = Network(layout).halts
  if halts.is_empty() { return }
  layout.set_timetable(halts[rng.below(halts.size)].cell, Timetable {
    first_train: if rng.chance(0.5) { 0 } else { 4 * rng.below(46) },
    layover: 16 + 4 * rng.below(13),
    waits_for_solos: rng.chance(0.6),
  })
}

test "however the timetables change, trains go just when they say, and everyone plays and gets home" {
  var rng = random.new(each(0..40))
  (restlessness, is_building) = each((0.0, false), (0.2, false), (0.2, true))
  var layout = random_layout(edit rng), came_home = Map<HaltNumber, Int>()
  for _ in 0..12 { change_a_timetable(edit layout, edit rng) }
  var evening = Evening(Network(layout))
  while not evening.is_last_bar {
    before = copy evening
    evening.advance()
    expect evening.now < 3000
    for train in before.service.railway.trains {
      leg = evening.service.railway.train(train.halt)?.leg
      match train.leg {
        :at_halt => expect (leg == some(:outbound))
          == should_set_out(before, train.halt, came_home.get(train.halt))
        :at_junction => expect (leg == some(:homebound)) == should_leave_platform(before, train, [])
        :homebound => came_home[train.halt] = evening.now
        :outbound => {}
      }
    }

    if rng.chance(restlessness) {
      (trains, villagers) = (copy evening.service.railway.trains, copy evening.service.villagers)
      change_a_timetable(edit layout, edit rng)
      evening.follow(Network(layout))
      expect evening.service.railway.trains == trains and evening.service.villagers == villagers
    }

    if is_building and evening.now < 200 and rng.chance(0.1) {
      scribble(edit layout, edit rng, BuildingTool.all[rng.below(BuildingTool.all.size)], 8)
      network = Network(layout)
      for train in evening.service.railway.trains {
        if not network.is_intact(train.halt, train.route) { _ = came_home.swap_remove(train.halt) }
      }

      evening.follow(network)
    }

    expect_safe_trains(evening)
  }

  expect_fair_solos(evening.bars)
  expect_everyone_has_played(evening)
}

// `asked` follows the ticket's words. The chart is worked out again only after a press or a change.
test "whoever is asked, and whenever, trains wait just for them, and the chart comes true" {
  var rng = random.new(each(0..60))
  is_building = each(false, true)
  var layout = random_layout(edit rng), asked = List<Musician>()
  for _ in 0..rng.below(4) { change_a_timetable(edit layout, edit rng) }
  var evening = Evening(Network(layout))
  var chart = evening.chart()
  while not evening.is_last_bar {
    before = copy evening
    evening.advance()
    expect evening.now < 3000
    for train in before.service.railway.trains.filter(it => it.leg == :at_junction) {
      has_left = evening.service.railway.train(train.halt)?.leg == some(:homebound)
      expect has_left == should_leave_platform(before, train, asked)
    }

    bar = copy evening.bars[evening.bars.size - 1]
    charted = chart[evening.bars.size - 1]
    expect bar.players == charted.players and bar.soloist == charted.soloist
    asked.retain(musician => bar.players.has(musician) and bar.soloist != musician)
    if evening.now < 260 and rng.chance(0.15) {
      entry = rng.choice(bill.entries(evening)) else panic("Walter is always on the bill")
      if asked.has(entry.musician) {
        asked.retain(musician => musician != entry.musician)
      } else if entry.activity == :playing and entry.musician != bassist {
        asked.push(entry.musician)
      }

      evening.toggle_request(entry.musician)
      chart = evening.chart()
    }

    if is_building and evening.now < 260 and rng.chance(0.05) {
      scribble(edit layout, edit rng, BuildingTool.all[rng.below(BuildingTool.all.size)], 8)
      change_a_timetable(edit layout, edit rng)
      evening.follow(Network(layout))
      chart = evening.chart()
    }

    for it in bar.players { expect evening.band.is_asked(it) == asked.has(it) }
    expect_safe_trains(evening)
  }

  expect evening.bars == chart
  expect_fair_solos(evening.bars)
  expect_everyone_has_played(evening)
}

test "on one long, crowded line everyone gets their turn, however late it gets" {
  plan: List<Text> = [
    "...................",
    ".........==========",
    ".........=........=",
    ".........=........=",
    ".ab.cd............=",
    "...ABC............=",
    "..====D...........=",
    ".eE..=F...........=",
    ".....=Gf..........=",
    ".....=.Hg.........=",
    ".....==============",
  ]
  evening = evening_at(plan, 0)
  expect evening.service.railway.trains.size == 8 and evening.service.villagers.size == 7
  expect Set.of(evening.chart().flat_map(bar => bar.players)).size == 8

  var layout = layout_of(plan)
  for cell in grid.cells { layout.set_timetable(cell, slowest) }
  bars = Evening(Network(layout)).chart()
  expect Set.of(bars.filter_map(bar => bar.soloist)).size == 8
}
