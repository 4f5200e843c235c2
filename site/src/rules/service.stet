// The passenger service, which decides when each train leaves and who is on it. Times are in beats
// since the evening began.
//
// A musician stays at the session while their train goes home, rests and comes back. So a longer
// line means a later arrival and a longer visit.
//
// A claim that's marked "Rule" is something that a player can rely on. One that's marked "Step" is
// there because a proof needs it, and says which. Their spec functions are in service_spec.stet.
import ./band { Band }
import ./chart { Bar, has_played }
import ./layout { HaltNumber }
import ./musician { Musician, bassist }
import ./network { Network, is_laid }
import ./railway { Railway, Train, stands_at_platform, trains_carry_on }
import ./timetable { Timetable, longest_rest, usual_rest }

part service_spec

pub const seats = 3

// After this, only those who haven't been yet may set out for the session.
pub const last_train = 180

// At this time, those whose line has been cut give up and walk home.
pub const closing_time = 240

pub type Place = home | riding_out(HaltNumber) | at_session | riding_home(HaltNumber)

// `has_been` keeps someone at home after the last train. It's set as she steps off at the platform,
// and is forgotten, with the rest of her Villager, on the bar line after her cottage goes. The
// chart's `has_played` begins only once she joins the band, but outlasts her cottage.
//
// So neither can stand in for the other. Someone who arrives at closing time, and walks home before
// she can join in, has been but hasn't played. Someone whose cottage comes back is a new Villager,
// and `rebuild` has only the chart to tell it that she has been.
pub data Villager { musician: Musician, place: Place = :home, since: Int, has_been: Bool = false }

fn Villager.go(edit self, place: Place, now: Int) {
  @place = place
  @since = now
  if place == :at_session { @has_been = true }
}

pub fn Villager.is_aboard(self, train: Train) -> Bool {
  @place == :riding_out(train.halt) or @place == :riding_home(train.halt)
}

pub type Service {
  pub readonly network: Network,
  pub readonly railway: Railway,
  pub readonly villagers: List<Villager>,
}
  // Rule: no train is left on a line that has been broken.
  claim every train in @railway.trains { is_laid(@network.layout, train.route) }
  // Rule: nobody is in two places at once.
  claim every i, a in @villagers {
    every j, b in @villagers { i == j or a.musician != b.musician }
  }
  // Rule: nobody is left aboard a train that has arrived, or that has been taken off.
  claim every villager in @villagers { is_carried(@railway, villager.place) }
  // Step, toward Walter's never leaving the band: he isn't a villager.
  claim every villager in @villagers { villager.musician != bassist }
  // Step, toward the rule for after 10:00: whoever is at the session has been.
  claim every villager in @villagers { villager.place != :at_session or villager.has_been }

pub fn Service.new(network: Network) -> Service {
  // Rule: an evening begins with every train at its halt, and everyone at home.
  claim every train in result.railway.trains { train.leg == :at_halt }
  claim every villager in result.villagers { villager.place == :home }

  var service = Service { network, railway: Railway(), villagers: [] }
  service.rebuild(network, 0, [])
  service
}

pub fn Service.villager(self, musician: Musician) -> Villager? {
  @villagers.first_where(villager => villager.musician == musician)
}

pub fn Service.timetable(self, halt: HaltNumber) -> Timetable { @network.layout.timetables[halt] }

// Carries on over a changed layout. A train whose line is broken is lifted back to its halt, as on
// any model railway, and its passengers go home.
pub fn Service.rebuild(edit self, network: Network, now: Int, bars_so_far: [Bar]) {
  // Rule: building takes nobody from the session, and brings nobody to it.
  claim nobody_left(old @villagers, @villagers)
  claim every it in @villagers { it.place != :at_session or (old @villagers).has(it) }

  // Rule: a train that's out carries on, unless some of its track or its halt has been lifted.
  claim every train in old @railway.trains {
    train.leg == :at_halt
      or not network.is_intact(train.halt, train.route)
      or @railway.trains.has(train)
  }

  // Rule: building sends no train out, and turns none back.
  claim every it in @railway.trains { it.leg == :at_halt or (old @railway.trains).has(it) }

  // Step, toward the rule for after 10:00: someone who moves in has been, if she has played.
  claim every it in @villagers {
    it.has_been
      or not has_played(bars_so_far, it.musician)
      or had_not_been(old @villagers, it.musician)
  }

  @network = network
  @railway.retain(train => network.is_intact(train.halt, train.route))
  for edit villager in @villagers {
    is_riding = villager.place is :riding_out(_) | :riding_home(_)
    has_train = @railway.trains.any(train => villager.is_aboard(train))
    if is_riding and not has_train { villager.go(:home, now) }
  }

  for cottage in network.cottages {
    is_new = @villager(cottage.tenant) is none
    if is_new {
      has_been = has_played(bars_so_far, cottage.tenant)
      @villagers.push(Villager { musician: cottage.tenant, since: now, has_been })
    }
  }

  supply_trains(edit @railway, network, now)
}

// Gives each joined halt a train, which has already rested for as long as any layover could ask.
// One that's out keeps its old route until it's home again.
fn supply_trains(edit railway: Railway, network: Network, now: Int) {
  // Steps, toward both callers' rules for trains: it touches none that's out, and adds them only
  // at halts, on laid track.
  claim every train in old railway.trains { train.leg == :at_halt or railway.trains.has(train) }
  claim every train in railway.trains {
    (old railway.trains).has(train)
      or (train.leg == :at_halt and is_laid(network.layout, train.route))
  }

  for halt in network.halts {
    route = halt.route else continue
    match railway.train(halt.number) {
      none => railway.add(halt.number, route, now - longest_rest)
      some(train) if train.leg == :at_halt and train.route != route => {
        railway.retain(other => other.halt != halt.number)
        railway.add(halt.number, route, train.leg_began)
      }
      else => {}
    }
  }
}

// Moves every train on by a section, and sets down the passengers of those that arrive.
pub fn Service.run_trains(edit self, now: Int) {
  // Rule: people come to the session only as their train stops at the platform.
  claim every it in @villagers {
    it.place != :at_session or (old @villagers).has(it) or has_just_arrived(old self, self, it, now)
  }

  // Rule: whoever is on the way stays aboard until they're at the session.
  claim every i, it in old @villagers {
    it.place is not :riding_out(_) or @villagers[i] == it or @villagers[i].place == :at_session
  }

  // Rule: after 10:00, only those who haven't been set out.
  claim now <= last_train or every it in @villagers {
    it.place is not :riding_out(_) or (old @villagers).has(it) or not it.has_been
  }

  // Rule: no train jumps along its line, or vanishes from it.
  claim trains_carry_on(old @railway, @railway)

  // Rule: no train sets out earlier than its timetable allows.
  claim none_set_out_early(old self, @railway, now)

  // Steps, toward the rules for leaving: nobody leaves the session here, or boards a train home.
  claim nobody_left(old @villagers, @villagers)
  claim every it in @villagers { it.place is not :riding_home(_) or (old @villagers).has(it) }

  // Step, toward the rule for after 10:00: whoever had been still has.
  claim no_visit_is_forgotten(old @villagers, @villagers)

  for index in 0..@railway.trains.size {
    invariant every i, it in @villagers {
      it == (old @villagers)[i] or is_setting_out(@railway, it)
    }

    invariant every i, it in old @villagers { it.place == :home or @villagers[i] == it }
    invariant none_set_out_early(old self, @railway, now)

    @start_from_halt(index, now)
  }

  @railway.move_trains(now)
  set_down(edit @villagers, @railway, now)
  supply_trains(edit @railway, @network, now)
}

fn set_down(edit villagers: List<Villager>, railway: Railway, now: Int) {
  // Steps, toward `run_trains`'s rules: just the passengers of trains that have arrived get off.
  claim villagers.size == old villagers.size
  claim every i, before in old villagers {
    villagers[i] == match railway.trains.first_where(train => before.is_aboard(train))?.leg {
      some(:at_junction) => Villager { ..before, place: :at_session, since: now, has_been: true }
      some(:at_halt) => Villager { ..before, place: :home, since: now }
      else => before
    }
  }

  for edit villager in villagers {
    train = railway.trains.first_where(train => villager.is_aboard(train)) else continue
    if train.leg == :at_junction { villager.go(:at_session, now) }
    if train.leg == :at_halt { villager.go(:home, now) }
  }
}

// Once its timetable allows, a train sets out if it has anyone to bring or to fetch.
fn Service.start_from_halt(edit self, index: Size, now: Int) {
  // Steps, toward `run_trains`'s rules: people only board, and the train goes only if it's due.
  claim nobody_left(old @villagers, @villagers)
  claim @villagers.size == old @villagers.size
  claim every i, it in @villagers { it == (old @villagers)[i] or is_setting_out(@railway, it) }
  claim identical(@railway, old @railway) or is_due_out(old self, (old @railway.trains)[index], now)

  train = @railway.trains[index]
  timetable = @timetable(train.halt)
  if train.leg != :at_halt or now < timetable.first_train { return }

  to_fetch = @queue(train.halt, it => it.place == :at_session)
  rest = if to_fetch.is_empty() { usual_rest } else { timetable.layover }
  if now < train.leg_began + rest { return }

  passengers = @queue(train.halt, it => it.place == :home and it.may_set_out(now))
  if passengers.is_empty() and to_fetch.is_empty() { return }

  for edit villager in @villagers {
    if villager.place == :home and passengers.has(villager.musician) {
      villager.go(:riding_out(train.halt), now)
    }
  }

  @railway.send_out(index, now)
}

pub fn Villager.may_set_out(self, now: Int) -> Bool { now <= last_train or not @has_been }

// Those of a halt's villagers who get a seat. Whoever has been where they are longest goes first.
fn Service.queue(self, halt: HaltNumber, is_waiting: fn(Villager) -> Bool) -> List<Musician> {
  var waiting = @villagers.filter(it => is_waiting(it) and @halt_of(it.musician) == halt)
  waiting.sort_by(villager => villager.since)
  waiting.truncate(seats)
  waiting.map(villager => villager.musician)
}

// The musician's halt, if it has trains.
pub fn Service.halt_of(self, musician: Musician) -> HaltNumber? {
  cottage = try @network.cottages.first_where(cottage => cottage.tenant == musician)
  if @network.route_for(cottage) is none { none } else { cottage.halt }
}

// This is the only way that anyone leaves the session, and it's called on each bar line.
pub fn Service.see_people_off(edit self, band: Band, now: Int) {
  // Rule: whoever leaves does so in one of the three ways.
  claim every it in old @villagers {
    it.place != :at_session or @villagers.has(it) or has_just_left(self, band, it.musician, now)
  }

  // Rule: nobody stays on without a cottage, or without a line after closing time.
  claim every it in @villagers {
    @network.cottages.any(cottage => cottage.tenant == it.musician)
      and (it.place != :at_session or now < closing_time or @halt_of(it.musician) is not none)
  }

  // Rule: a train that waits for solos takes home only those who have finished one.
  claim none_missed_a_solo(old @villagers, self, band, now)

  // Rule: no train takes home someone whose request stands.
  claim none_left_while_asked(old @villagers, self, band)

  // Steps, toward the rule for arriving: nobody arrives here, and a train that has just come in is
  // still at the platform.
  claim every it in @villagers { it.place != :at_session or (old @villagers).has(it) }
  claim new_arrivals_stay(old @railway, @railway, now)

  // Steps, toward the rule for after 10:00: whoever had been still has, and nobody sets out here.
  claim no_visit_is_forgotten(old @villagers, @villagers)
  claim every it in @villagers { it.place is not :riding_out(_) or (old @villagers).has(it) }

  // Step, toward the rule for timetables: no train sets out here.
  claim none_left_a_halt(old @railway, @railway)

  for index in 0..@railway.trains.size {
    invariant only_boarded(old @villagers, self, band, now)
    invariant no_visit_is_forgotten(old @villagers, @villagers)

    @start_from_junction(index, band, now)
  }

  @villagers.retain(it => @network.cottages.any(cottage => cottage.tenant == it.musician))
  if now < closing_time { return }
  for i in 0..@villagers.size {
    is_stranded = @villagers[i].place == :at_session and @halt_of(@villagers[i].musician) is none
    if is_stranded { @villagers[i].go(:home, now) }
  }
}

// A train takes home players who were there before it came, and waits if one of them is soloing or
// has been asked to. Its timetable may have it wait for those who are yet to solo, too.
fn Service.start_from_junction(edit self, index: Size, band: Band, now: Int) {
  // Steps, which give `see_people_off` its claims a train at a time.
  claim new_arrivals_stay(old @railway, @railway, now)
  claim only_boarded(old @villagers, self, band, now)
  claim none_left_a_halt(old @railway, @railway)
  claim none_missed_a_solo(old @villagers, self, band, now)

  train = @railway.trains[index]
  if train.leg != :at_junction or train.leg_began == now { return }

  passengers = @queue(
    train.halt,
    it => it.place == :at_session and it.since < train.leg_began and band.has(it.musician),
  )
  if passengers.any(it => band.is_in_mid_solo(it, now) or band.is_asked(it)) { return }
  is_solo_owed = passengers.any(musician => not band.has_had_solo(musician))
  if is_solo_owed and @timetable(train.halt).waits_for_solos { return }

  for edit villager in @villagers {
    if passengers.has(villager.musician) { villager.go(:riding_home(train.halt), now) }
  }

  @railway.send_home(index, now)
}

// Whether every train is back, and nobody is left to bring or to fetch.
pub fn Service.has_finished(self, now: Int) -> Bool {
  now >= closing_time
    and @railway.trains.all(train => train.leg == :at_halt)
    and @villagers.all(it => it.place == :home and (it.has_been or @halt_of(it.musician) is none))
}
