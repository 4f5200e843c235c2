// The trains, and the signals that keep them apart. Times are in beats.
//
// Each halt has one train, which shuttles to the junction and back. A train holds every section
// from its halt to as far as it may go, so its way home is always clear. Before it enters track
// that another route shares, it has to hold all the rest of the way, so it never stops there.
import ./grid { Cell }
import ./layout { HaltNumber }
import ./network { Route, leads_to_platform }

pub const beats_per_section = 2

pub type Leg = at_halt | outbound | at_junction | homebound

// A train is on its way between the sections `from` and `to`, which are the same while it stands.
// They're positions in its route, as is `reach`, the last section that it holds.
pub data Train {
  key halt: HaltNumber,
  route: Route,
  leg: Leg = :at_halt,
  leg_began: Int,
  from: Int = 0,
  to: Int = 0,
  reach: Int = 0,
}

spec fn is_on_held_track(train: Train) -> Bool {
  0 <= train.from <= train.reach and 0 <= train.to <= train.reach and train.reach < train.route.size
}

spec fn is_where_its_leg_says(train: Train) -> Bool {
  match train.leg {
    :at_halt => train.from == 0 and train.to == 0
    :at_junction => stands_at_platform(train)
    :outbound | :homebound => (train.to - train.from).abs() <= 1
  }
}

// Every route ends at a platform.
pub spec fn stands_at_platform(train: Train) -> Bool {
  train.from == train.route.size - 1 and train.to == train.from
}

spec fn hold_nothing_in_common(a: Train, b: Train) -> Bool {
  every i, here in a.route {
    every j, there in b.route { i > a.reach or j > b.reach or here != there }
  }
}

spec fn occupies(train: Train, section: Cell) -> Bool {
  train.route.get(train.from) == section or train.route.get(train.to) == section
}

pub type Railway { pub readonly trains: List<Train> }
  claim every train in @trains { is_on_held_track(train) }
  claim every i, a in @trains {
    every j, b in @trains { i == j or hold_nothing_in_common(a, b) }
  }
  claim every train in @trains {
    leads_to_platform(train.route) and is_where_its_leg_says(train)
  }
  // No halt has two trains.
  claim every i, a in @trains {
    every j, b in @trains { i == j or a.halt != b.halt }
  }

// Two trains never occupy one section, counting both of the sections that a moving train is on.
pub proof fn trains_never_meet(railway: Railway, section: Cell) {
  claim every i, a in railway.trains {
    every j, b in railway.trains {
      i == j or not (occupies(a, section) and occupies(b, section))
    }
  }
}

pub fn Railway.new() -> Railway { Railway { trains: [] } }

pub fn Railway.train(self, halt: HaltNumber) -> Train? {
  @trains.first_where(train => train.halt == halt)
}

// Puts a train on the rails at its halt, unless another holds that section.
pub fn Railway.add(edit self, halt: HaltNumber, route: Route, standing_since: Int) {
  proved require leads_to_platform(route) and every other in @trains { other.halt != halt }

  train = Train { halt, route, leg_began: standing_since }
  if @is_clear_for(@trains.size, train) { @trains.push(train) }
}

// Lifts the other trains off the rails.
pub fn Railway.retain(edit self, keeps: pure fn(Train) -> Bool) { @trains.retain(keeps) }

pub fn Railway.send_out(edit self, index: Size, now: Int) { @begin_leg(index, :outbound, now) }

pub fn Railway.send_home(edit self, index: Size, now: Int) { @begin_leg(index, :homebound, now) }

fn Railway.begin_leg(edit self, index: Size, leg: Leg, now: Int) {
  proved require leg is :outbound | :homebound

  @trains[index].leg = leg
  @trains[index].leg_began = now
}

// A train goes on from where it was, so it can't jump past another, and only arriving ends a leg.
spec fn has_moved_on(before: Train, after: Train, now: Int) -> Bool {
  after.halt == before.halt
    and after.route == before.route
    and after.from == before.to
    and match (before.leg, after.leg) {
      (:outbound, :at_junction) | (:homebound, :at_halt) => after.leg_began == now
      else => after.leg == before.leg and after.leg_began == before.leg_began
    }
}

// A train that's clear of its halt is still on its route, and has made one move at most.
pub spec fn trains_carry_on(before: Railway, after: Railway) -> Bool {
  every train in before.trains {
    train.to == 0 or any it in after.trains {
      it.halt == train.halt
        and it.route == train.route
        and (it.from == train.to or (it.from == train.from and it.to == train.to))
    }
  }
}

// Moves each train once.
pub fn Railway.move_trains(edit self, now: Int) {
  claim @trains.size == old @trains.size
  claim every i, before in old @trains { has_moved_on(before, @trains[i], now) }

  // Homebound trains free their sections first, and then the one that set out earliest is served.
  var order = List.filled_by(@trains.size, i => i)
  order.sort_by(i => (@trains[i].leg != :homebound, @trains[i].leg_began))

  for done, index in order {
    invariant every i, before in old @trains {
      if order[..done].has(i) {
        has_moved_on(before, @trains[i], now)
      } else {
        @trains[i] == before
      }
    }

    @move(index, now)
  }
}

// The train finishes entering one section, and starts for the next if its signal is clear.
fn Railway.move(edit self, index: Size, now: Int) {
  claim @trains.size == old @trains.size
  claim every i, before in old @trains {
    if i == index { has_moved_on(before, @trains[i], now) } else { @trains[i] == before }
  }

  train = @trains[index]
  standing = Train { ..train, from: train.to }
  @trains[index] = standing

  moved = @next_move(standing, now)
  if moved.reach <= standing.reach or @is_clear_for(index, moved) { @trains[index] = moved }
}

// What a standing train would do next, if no other were in its way.
fn Railway.next_move(self, train: Train, now: Int) -> Train {
  proved require is_on_held_track(train) and train.from == train.to
  claim is_on_held_track(result) and result.route == train.route
  claim has_moved_on(train, result, now)
  claim if is_where_its_leg_says(train) { is_where_its_leg_says(result) }

  (at, platform) = (train.to, train.route.size - 1)
  match train.leg {
    :outbound if at == platform => Train { ..train, leg: :at_junction, leg_began: now }
    :outbound => {
      needed = if @is_shared(train.route[at + 1]) { platform } else { at + 1 }
      Train { ..train, to: at + 1, reach: max(train.reach, needed) }
    }
    :homebound if at == 0 => Train { ..train, leg: :at_halt, leg_began: now, reach: 0 }
    :homebound => Train { ..train, to: at - 1, reach: at }
    :at_halt | :at_junction => train
  }
}

fn Railway.is_shared(self, section: Cell) -> Bool {
  @trains.count(train => train.route.has(section)) > 1
}

// Whether `train` could take the place of the one at `index`.
fn Railway.is_clear_for(self, index: Size, train: Train) -> Bool {
  claim result == every i, other in @trains { i == index or hold_nothing_in_common(train, other) }

  for i, other in @trains {
    if i != index and train.clashes_with(other) { return false }
  }

  true
}

fn Train.clashes_with(self, other: Train) -> Bool {
  claim result == not hold_nothing_in_common(self, other)

  for i, here in @route {
    if i <= @reach and other.holds(here) { return true }
  }

  false
}

fn Train.holds(self, section: Cell) -> Bool {
  for i, here in @route {
    if i > @reach { break }
    if here == section { return true }
  }

  false
}

// How many sections along its route the train is, at a time that may fall between beats.
pub fn Train.position(self, time: F64) -> F64 {
  F64(@from) + F64(@to - @from) * (time / F64(beats_per_section)).floor_mod(1.0)
}

pub fn Train.is_held_at_signal(self) -> Bool { @leg == :outbound and @from == @to }

// The position in the train's route of its first shared section, which a signal guards.
pub fn Railway.signal_for(self, train: Train) -> Size? {
  train.route.find_where(section => @is_shared(section))
}
