// The passenger service, which decides when each train leaves and who is on it. Times are in beats
// since the evening began.
//
// A musician stays at the session while their train goes home, rests and comes back. So a longer
// line means a later arrival and a longer visit.
import ./band { Band }
import ./chart { Bar, has_played }
import ./layout { HaltNumber }
import ./musician { Musician, bassist }
import ./network { Network, is_laid }
import ./railway { Railway, Train, stands_at_platform, trains_carry_on }
import ./timetable { Timetable, longest_rest, usual_rest }

pub const seats = 3

// After this, only those who haven't been yet may set out for the session.
pub const last_train = 180

// At this time, those whose line has been cut give up and walk home.
pub const closing_time = 240

pub type Place = home | riding_out(HaltNumber) | at_session | riding_home(HaltNumber)

// `has_been` keeps someone at home after the last train. It's set as she steps off at the platform,
// and is forgotten, with the rest of her Villager, on the bar line after her cottage goes.
//
// The chart's `has_played` begins only once she joins the band, but outlasts her cottage. So
// neither can stand in for the other. Someone who arrives at closing time and walks home unheard
// has been, but hasn't played. Someone whose cottage comes back is a new Villager, and has been
// only if she has played, which `rebuild` looks up as she moves in.
pub data Villager { musician: Musician, place: Place = :home, since: Int, has_been: Bool = false }

fn Villager.go(edit self, place: Place, now: Int) {
  @place = place
  @since = now
  if place == :at_session { @has_been = true }
}

pub fn Villager.is_aboard(self, train: Train) -> Bool {
  @place == :riding_out(train.halt) or @place == :riding_home(train.halt)
}

pub type Service {
  pub readonly network: Network,
  pub readonly railway: Railway,
  pub readonly villagers: List<Villager>,
}
  // No train is left on a line that has been broken.
  claim every train in @railway.trains { is_laid(@network.layout, train.route) }
  // Nobody is in two places at once.
  claim every i, a in @villagers {
    every j, b in @villagers { i == j or a.musician != b.musician }
  }
  claim every villager in @villagers { villager.musician != bassist }
  claim every villager in @villagers { villager.place != :at_session or villager.has_been }
  // Nobody is left aboard a train that has arrived, or that has been taken off.
  claim every villager in @villagers { is_carried(@railway, villager.place) }

spec fn is_carried(railway: Railway, place: Place) -> Bool {
  match place {
    :riding_out(halt) => any it in railway.trains { it.halt == halt and it.leg == :outbound }
    :riding_home(halt) => any it in railway.trains { it.halt == halt and it.leg == :homebound }
    :home | :at_session => true
  }
}

// The only way to join the session is to step off a train as it comes to a stand at the platform.
pub spec fn has_just_arrived(
  before: Service,
  after: Service,
  villager: Villager,
  now: Int,
) -> Bool {
  villager.since == now and any train in after.railway.trains {
    train.leg == :at_junction
      and train.leg_began == now
      and stands_at_platform(train)
      and any it in before.villagers {
        it.musician == villager.musician and it.place == :riding_out(train.halt)
      }
  }
}

// There are three ways to leave the session.
pub spec fn has_just_left(after: Service, band: Band, musician: Musician, now: Int) -> Bool {
  has_lost_cottage = every cottage in after.network.cottages { cottage.tenant != musician }
  has_walked_home = now >= closing_time and after.halt_of(musician) is none
  has_boarded = any it in after.villagers {
    it.musician == musician and has_just_boarded(after, it, now)
  }

  has_lost_cottage or has_walked_home or (has_boarded and is_free_to_go(band, musician, now))
}

// No train takes someone home before they've played, in the middle of their solo, or while a
// request for one stands.
spec fn is_free_to_go(band: Band, musician: Musician, now: Int) -> Bool {
  band.has(musician) and not band.is_in_mid_solo(musician, now) and not band.is_asked(musician)
}

spec fn has_just_boarded(service: Service, villager: Villager, now: Int) -> Bool {
  any train in service.railway.trains {
    train.leg == :homebound
      and train.leg_began == now
      and stands_at_platform(train)
      and service.halt_of(villager.musician) == train.halt
      and villager.place == :riding_home(train.halt)
  }
}

// Whether the timetable lets a train that's at its halt set out.
spec fn is_due_out(service: Service, train: Train, now: Int) -> Bool {
  timetable = service.network.layout.timetables[train.halt]
  is_anyone_away = any it in service.villagers {
    it.place == :at_session and service.halt_of(it.musician) == train.halt
  }

  now >= timetable.first_train
    and now >= train.leg_began + if is_anyone_away { timetable.layover } else { 16 }
}

// Each train that's out either was already, or has been let go by its timetable.
pub spec fn none_set_out_early(before: Service, after: Railway, now: Int) -> Bool {
  every train in after.trains {
    train.leg == :at_halt or any it in before.railway.trains {
      it.halt == train.halt and (it.leg != :at_halt or is_due_out(before, it, now))
    }
  }
}

// Whoever has boarded a train that waits for solos has had one, and it's over.
pub spec fn none_missed_a_solo(before: [Villager], after: Service, band: Band, now: Int) -> Bool {
  every it in after.villagers {
    if it.place is :riding_home(halt) and after.network.layout.timetables[halt].waits_for_solos {
      before.has(it)
        or (band.has_had_solo(it.musician) and not band.is_in_mid_solo(it.musician, now))
    }
  }
}

// Whoever has boarded a train home has no request standing.
pub spec fn none_left_while_asked(before: [Villager], after: Service, band: Band) -> Bool {
  every it in after.villagers {
    it.place is not :riding_home(_) or before.has(it) or not band.is_asked(it.musician)
  }
}

pub fn Service.new(network: Network) -> Service {
  claim every train in result.railway.trains { train.leg == :at_halt }
  claim every villager in result.villagers { villager.place == :home }

  var service = Service { network, railway: Railway(), villagers: [] }
  service.rebuild(network, 0, [])
  service
}

pub fn Service.villager(self, musician: Musician) -> Villager? {
  @villagers.first_where(villager => villager.musician == musician)
}

pub fn Service.timetable(self, halt: HaltNumber) -> Timetable { @network.layout.timetables[halt] }

pub spec fn nobody_left(before: [Villager], after: [Villager]) -> Bool {
  after.size >= before.size
    and every i, villager in before { villager.place != :at_session or after[i] == villager }
}

spec fn had_not_been(villagers: [Villager], musician: Musician) -> Bool {
  any it in villagers { it.musician == musician and not it.has_been }
}

spec fn no_visit_is_forgotten(before: [Villager], after: [Villager]) -> Bool {
  every it in after { it.has_been or had_not_been(before, it.musician) }
}

// Carries on over a changed layout. A train whose line is broken is lifted back to its halt, as on
// any model railway, and its passengers go home.
pub fn Service.rebuild(edit self, network: Network, now: Int, bars_so_far: [Bar]) {
  claim every it in @villagers {
    it.has_been
      or not has_played(bars_so_far, it.musician)
      or had_not_been(old @villagers, it.musician)
  }

  claim nobody_left(old @villagers, @villagers)
  claim every it in @villagers { it.place != :at_session or (old @villagers).has(it) }

  // A train that's out carries on, unless some of its track or its halt has been lifted.
  claim every train in old @railway.trains {
    train.leg == :at_halt
      or not network.is_intact(train.halt, train.route)
      or @railway.trains.has(train)
  }

  claim every it in @railway.trains { it.leg == :at_halt or (old @railway.trains).has(it) }

  @network = network
  @railway.retain(train => network.is_intact(train.halt, train.route))
  for edit villager in @villagers {
    is_riding = villager.place is :riding_out(_) | :riding_home(_)
    has_train = @railway.trains.any(train => villager.is_aboard(train))
    if is_riding and not has_train { villager.go(:home, now) }
  }

  for cottage in network.cottages {
    is_new = @villager(cottage.tenant) is none
    if is_new {
      has_been = has_played(bars_so_far, cottage.tenant)
      @villagers.push(Villager { musician: cottage.tenant, since: now, has_been })
    }
  }

  supply_trains(edit @railway, network, now)
}

// Gives each joined halt a train, which has already rested for as long as any layover could ask.
// One that's out keeps its old route until it's home again.
fn supply_trains(edit railway: Railway, network: Network, now: Int) {
  claim every train in old railway.trains { train.leg == :at_halt or railway.trains.has(train) }
  claim every train in railway.trains {
    (old railway.trains).has(train)
      or (train.leg == :at_halt and is_laid(network.layout, train.route))
  }

  for halt in network.halts {
    route = halt.route else continue
    match railway.train(halt.number) {
      none => railway.add(halt.number, route, now - longest_rest)
      some(train) if train.leg == :at_halt and train.route != route => {
        railway.retain(other => other.halt != halt.number)
        railway.add(halt.number, route, train.leg_began)
      }
      else => {}
    }
  }
}

// Moves every train on by a section, and sets down the passengers of those that arrive.
pub fn Service.run_trains(edit self, now: Int) {
  claim nobody_left(old @villagers, @villagers)
  claim every it in @villagers {
    it.place != :at_session or (old @villagers).has(it) or has_just_arrived(old self, self, it, now)
  }

  claim no_visit_is_forgotten(old @villagers, @villagers)
  claim now <= last_train or every it in @villagers {
    it.place is not :riding_out(_) or (old @villagers).has(it) or not it.has_been
  }

  claim trains_carry_on(old @railway, @railway)
  claim none_set_out_early(old self, @railway, now)
  claim every it in @villagers { it.place is not :riding_home(_) or (old @villagers).has(it) }

  // Whoever is on the way stays aboard until they're at the session.
  claim every i, it in old @villagers {
    it.place is not :riding_out(_) or @villagers[i] == it or @villagers[i].place == :at_session
  }

  for index in 0..@railway.trains.size {
    invariant every i, it in @villagers {
      it == (old @villagers)[i] or is_setting_out(@railway, it)
    }

    invariant every i, it in old @villagers { it.place == :home or @villagers[i] == it }
    invariant none_set_out_early(old self, @railway, now)

    @start_from_halt(index, now)
  }

  @railway.move_trains(now)
  set_down(edit @villagers, @railway, now)
  supply_trains(edit @railway, @network, now)
}

spec fn is_setting_out(railway: Railway, villager: Villager) -> Bool {
  any train in railway.trains { villager.place == :riding_out(train.halt) and train.to == 0 }
}

fn set_down(edit villagers: List<Villager>, railway: Railway, now: Int) {
  claim villagers.size == old villagers.size
  claim every i, before in old villagers {
    villagers[i] == match railway.trains.first_where(train => before.is_aboard(train))?.leg {
      some(:at_junction) => Villager { ..before, place: :at_session, since: now, has_been: true }
      some(:at_halt) => Villager { ..before, place: :home, since: now }
      else => before
    }
  }

  for edit villager in villagers {
    train = railway.trains.first_where(train => villager.is_aboard(train)) else continue
    if train.leg == :at_junction { villager.go(:at_session, now) }
    if train.leg == :at_halt { villager.go(:home, now) }
  }
}

// Once its timetable allows, a train sets out if it has anyone to bring or to fetch.
fn Service.start_from_halt(edit self, index: Size, now: Int) {
  claim nobody_left(old @villagers, @villagers)
  claim @villagers.size == old @villagers.size
  claim every i, it in @villagers { it == (old @villagers)[i] or is_setting_out(@railway, it) }
  claim identical(@railway, old @railway) or is_due_out(old self, (old @railway.trains)[index], now)

  train = @railway.trains[index]
  timetable = @timetable(train.halt)
  if train.leg != :at_halt or now < timetable.first_train { return }

  to_fetch = @queue(train.halt, it => it.place == :at_session)
  rest = if to_fetch.is_empty() { usual_rest } else { timetable.layover }
  if now < train.leg_began + rest { return }

  passengers = @queue(train.halt, it => it.place == :home and it.may_set_out(now))
  if passengers.is_empty() and to_fetch.is_empty() { return }

  for edit villager in @villagers {
    if villager.place == :home and passengers.has(villager.musician) {
      villager.go(:riding_out(train.halt), now)
    }
  }

  @railway.send_out(index, now)
}

pub fn Villager.may_set_out(self, now: Int) -> Bool { now <= last_train or not @has_been }

// Those of a halt's villagers who get a seat. Whoever has been where they are longest goes first.
fn Service.queue(self, halt: HaltNumber, is_waiting: fn(Villager) -> Bool) -> List<Musician> {
  var waiting = @villagers.filter(it => is_waiting(it) and @halt_of(it.musician) == halt)
  waiting.sort_by(villager => villager.since)
  waiting.truncate(seats)
  waiting.map(villager => villager.musician)
}

// The musician's halt, if it has trains.
pub fn Service.halt_of(self, musician: Musician) -> HaltNumber? {
  cottage = try @network.cottages.first_where(cottage => cottage.tenant == musician)
  if @network.route_for(cottage) is none { none } else { cottage.halt }
}

// This is the only way that anyone leaves the session, and it's called on each bar line.
pub fn Service.see_people_off(edit self, band: Band, now: Int) {
  claim every it in @villagers { it.place != :at_session or (old @villagers).has(it) }
  claim every it in old @villagers {
    it.place != :at_session or @villagers.has(it) or has_just_left(self, band, it.musician, now)
  }

  // Nobody stays on without a cottage, or without a line after closing time.
  claim every it in @villagers {
    @network.cottages.any(cottage => cottage.tenant == it.musician)
      and (it.place != :at_session or now < closing_time or @halt_of(it.musician) is not none)
  }

  claim no_visit_is_forgotten(old @villagers, @villagers)
  claim every it in @villagers { it.place is not :riding_out(_) or (old @villagers).has(it) }
  claim new_arrivals_stay(old @railway, @railway, now)
  claim none_missed_a_solo(old @villagers, self, band, now)
  claim none_left_while_asked(old @villagers, self, band)
  claim none_left_a_halt(old @railway, @railway)

  for index in 0..@railway.trains.size {
    invariant only_boarded(old @villagers, self, band, now)
    invariant no_visit_is_forgotten(old @villagers, @villagers)

    @start_from_junction(index, band, now)
  }

  @villagers.retain(it => @network.cottages.any(cottage => cottage.tenant == it.musician))
  if now < closing_time { return }
  for i in 0..@villagers.size {
    is_stranded = @villagers[i].place == :at_session and @halt_of(@villagers[i].musician) is none
    if is_stranded { @villagers[i].go(:home, now) }
  }
}

// A train isn't sent off on the beat that it comes in.
spec fn new_arrivals_stay(before: Railway, after: Railway, now: Int) -> Bool {
  every train in before.trains { train.leg_began != now or after.trains.has(train) }
}

spec fn none_left_a_halt(before: Railway, after: Railway) -> Bool {
  after.trains.size == before.trains.size and every i, train in before.trains {
    after.trains[i].halt == train.halt and (train.leg != :at_halt or after.trains[i] == train)
  }
}

spec fn only_boarded(before: [Villager], after: Service, band: Band, now: Int) -> Bool {
  after.villagers.size == before.size and every i, it in before {
    after.villagers[i] == it
      or (it.place == :at_session
        and after.villagers[i].musician == it.musician
        and has_just_boarded(after, after.villagers[i], now)
        and is_free_to_go(band, it.musician, now))
  }
}

// A train takes home players who were there before it came, and waits if one of them is soloing or
// has been asked to. Its timetable may have it wait for those who are yet to solo, too.
fn Service.start_from_junction(edit self, index: Size, band: Band, now: Int) {
  claim new_arrivals_stay(old @railway, @railway, now)
  claim only_boarded(old @villagers, self, band, now)
  claim none_left_a_halt(old @railway, @railway)
  claim none_missed_a_solo(old @villagers, self, band, now)

  train = @railway.trains[index]
  if train.leg != :at_junction or train.leg_began == now { return }

  passengers = @queue(
    train.halt,
    it => it.place == :at_session and it.since < train.leg_began and band.has(it.musician),
  )
  if passengers.any(it => band.is_in_mid_solo(it, now) or band.is_asked(it)) { return }
  is_solo_owed = passengers.any(musician => not band.has_had_solo(musician))
  if is_solo_owed and @timetable(train.halt).waits_for_solos { return }

  for edit villager in @villagers {
    if passengers.has(villager.musician) { villager.go(:riding_home(train.halt), now) }
  }

  @railway.send_home(index, now)
}

// Whether every train is back, and nobody is left to bring or to fetch.
pub fn Service.has_finished(self, now: Int) -> Bool {
  now >= closing_time
    and @railway.trains.all(train => train.leg == :at_halt)
    and @villagers.all(it => it.place == :home and (it.has_been or @halt_of(it.musician) is none))
}
