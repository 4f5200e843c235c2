// The spec functions that the service's claims are written in. None of them runs. Some look like
// the code that they check, and are kept apart from it, with their own numbers, so that one slip
// can't change both.
part of service

// The first group are the words of the player's rules.

// Whoever is riding has a train that's going her way.
spec fn is_carried(railway: Railway, place: Place) -> Bool {
  match place {
    :riding_out(halt) => any it in railway.trains { it.halt == halt and it.leg == :outbound }
    :riding_home(halt) => any it in railway.trains { it.halt == halt and it.leg == :homebound }
    :home | :at_session => true
  }
}

// The only way to join the session is to step off a train as it comes to a stand at the platform.
pub spec fn has_just_arrived(
  before: Service,
  after: Service,
  villager: Villager,
  now: Int,
) -> Bool {
  villager.since == now and any train in after.railway.trains {
    train.leg == :at_junction
      and train.leg_began == now
      and stands_at_platform(train)
      and any it in before.villagers {
        it.musician == villager.musician and it.place == :riding_out(train.halt)
      }
  }
}

// There are three ways to leave the session.
pub spec fn has_just_left(after: Service, band: Band, musician: Musician, now: Int) -> Bool {
  has_lost_cottage = every cottage in after.network.cottages { cottage.tenant != musician }
  has_walked_home = now >= closing_time and after.halt_of(musician) is none
  has_boarded = any it in after.villagers {
    it.musician == musician and has_just_boarded(after, it, now)
  }

  has_lost_cottage or has_walked_home or (has_boarded and is_free_to_go(band, musician, now))
}

// No train takes someone home before they've played, in the middle of their solo, or while a
// request for one stands.
spec fn is_free_to_go(band: Band, musician: Musician, now: Int) -> Bool {
  band.has(musician) and not band.is_in_mid_solo(musician, now) and not band.is_asked(musician)
}

// She's on her own halt's train, which is about to leave the platform.
spec fn has_just_boarded(service: Service, villager: Villager, now: Int) -> Bool {
  any train in service.railway.trains {
    train.leg == :homebound
      and train.leg_began == now
      and stands_at_platform(train)
      and service.halt_of(villager.musician) == train.halt
      and villager.place == :riding_home(train.halt)
  }
}

// Everyone who was at the session still is, and has the same place in the list.
pub spec fn nobody_left(before: [Villager], after: [Villager]) -> Bool {
  after.size >= before.size
    and every i, villager in before { villager.place != :at_session or after[i] == villager }
}

// Each train that's out either was already, or has been let go by its timetable.
pub spec fn none_set_out_early(before: Service, after: Railway, now: Int) -> Bool {
  every train in after.trains {
    train.leg == :at_halt or any it in before.railway.trains {
      it.halt == train.halt and (it.leg != :at_halt or is_due_out(before, it, now))
    }
  }
}

// Whether the timetable lets a train that's at its halt set out.
spec fn is_due_out(service: Service, train: Train, now: Int) -> Bool {
  timetable = service.network.layout.timetables[train.halt]
  is_anyone_away = any it in service.villagers {
    it.place == :at_session and service.halt_of(it.musician) == train.halt
  }

  now >= timetable.first_train
    and now >= train.leg_began + if is_anyone_away { timetable.layover } else { 16 }
}

// Whoever has boarded a train that waits for solos has had one, and it's over.
pub spec fn none_missed_a_solo(before: [Villager], after: Service, band: Band, now: Int) -> Bool {
  every it in after.villagers {
    if it.place is :riding_home(halt) and after.network.layout.timetables[halt].waits_for_solos {
      before.has(it)
        or (band.has_had_solo(it.musician) and not band.is_in_mid_solo(it.musician, now))
    }
  }
}

// Whoever has boarded a train home has no request standing.
pub spec fn none_left_while_asked(before: [Villager], after: Service, band: Band) -> Bool {
  every it in after.villagers {
    it.place is not :riding_home(_) or before.has(it) or not band.is_asked(it.musician)
  }
}

// The rest are only for steps in the proofs.

// Whoever hasn't been hadn't been before either.
spec fn no_visit_is_forgotten(before: [Villager], after: [Villager]) -> Bool {
  every it in after { it.has_been or had_not_been(before, it.musician) }
}

spec fn had_not_been(villagers: [Villager], musician: Musician) -> Bool {
  any it in villagers { it.musician == musician and not it.has_been }
}

// She's aboard a train that hasn't yet moved from its halt.
spec fn is_setting_out(railway: Railway, villager: Villager) -> Bool {
  any train in railway.trains { villager.place == :riding_out(train.halt) and train.to == 0 }
}

// A train isn't sent off on the beat that it comes in.
spec fn new_arrivals_stay(before: Railway, after: Railway, now: Int) -> Bool {
  every train in before.trains { train.leg_began != now or after.trains.has(train) }
}

// The same trains are on the rails, and those that were at their halts haven't changed.
spec fn none_left_a_halt(before: Railway, after: Railway) -> Bool {
  after.trains.size == before.trains.size and every i, train in before.trains {
    after.trains[i].halt == train.halt and (train.leg != :at_halt or after.trains[i] == train)
  }
}

// All that has happened to anyone is that she was free to go, and has boarded her train home.
spec fn only_boarded(before: [Villager], after: Service, band: Band, now: Int) -> Bool {
  after.villagers.size == before.size and every i, it in before {
    after.villagers[i] == it
      or (it.place == :at_session
        and after.villagers[i].musician == it.musician
        and has_just_boarded(after, after.villagers[i], now)
        and is_free_to_go(band, it.musician, now))
  }
}
