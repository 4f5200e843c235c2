// One evening, a beat at a time. A beat of the music is a minute on the station clock.
import ./band { Band, Guest, Player, beats_per_bar, beats_per_phrase }
import ./chart { Bar, has_played }
import ./musician { Musician, bassist }
import ./network { Network }
import ./railway { beats_per_section, trains_carry_on }
import ./service {
  Service, closing_time, has_just_arrived, has_just_left, last_train, none_left_while_asked,
  none_missed_a_solo, none_set_out_early,
}

pub type Evening {
  pub readonly now: Int,
  pub readonly service: Service,
  pub readonly band: Band,
  // The bars so far, including the one that's being played.
  pub readonly bars: List<Bar>,
  pub readonly is_last_bar: Bool,
}
  // Nobody is in the band who hasn't arrived, or who has left.
  claim every player in @band.players { is_present(@service, player.musician) }
  // No time of arrival is in the future.
  claim @now >= 0 and every it in @service.villagers { it.place != :at_session or it.since <= @now }
  // No solo overruns, and everyone but the soloist is already waiting for theirs.
  claim if @band.solo is some(solo) { @is_last_bar or solo.ends > @now }
  claim every it in @band.players {
    @band.solo?.musician == it.musician or it.waiting_since <= @now
  }
  // Walter is never asked for a solo.
  claim not @band.is_asked(bassist)
  // Anyone whose row shows a visit this evening has been.
  claim every it in @service.villagers { it.has_been or not has_played(@bars, it.musician) }

pub spec fn is_present(service: Service, musician: Musician) -> Bool {
  musician == bassist or any villager in service.villagers {
    villager.musician == musician and villager.place == :at_session
  }
}

// When a musician's wait for a solo began. For one who isn't in the band yet, that's on arriving.
spec fn wait_began(band: Band, service: Service, musician: Musician) -> Int {
  if band.players.first_where(it => it.musician == musician) is some(player) {
    return player.waiting_since
  }

  service.villager(musician)?.since else 0
}

spec fn has_waited_longest(band: Band, service: Service, musician: Musician) -> Bool {
  every other: Musician {
    not is_present(service, other)
      or wait_began(band, service, musician) <= wait_began(band, service, other)
  }
}

spec fn solo_goes_on(band: Band, service: Service, now: Int) -> Bool {
  band.solo is some(solo) and solo.ends > now and is_present(service, solo.musician)
}

pub fn Evening.new(network: Network) -> Evening {
  claim result.now == 0 and every it in result.service.villagers { it.place != :at_session }
  claim every player in result.band.players { player.musician == bassist }

  // Only a train whose First train is 7:00 has set out.
  claim every it in result.service.railway.trains {
    it.leg == :at_halt or network.layout.timetables[it.halt].first_train == 0
  }

  var evening = Evening {
    now: 0,
    service: Service(network),
    band: Band(),
    bars: [],
    is_last_bar: false,
  }

  evening.begin_beat(0)
  evening
}

// Carries the evening on over a changed railway. Everyone else calls `follow`.
fn Evening.rebuild(edit self, network: Network) {
  claim @now == old @now and identical(@band, old @band)
  claim identical(@service.network, network)

  // Building brings nobody to the session, and takes nobody from it.
  claim every it in @service.villagers {
    it.place != :at_session or (old @service.villagers).has(it)
  }

  claim every it in old @service.villagers { it.place != :at_session or @service.villagers.has(it) }

  // A train that's out stays just where it is, unless some of its track or its halt has been
  // lifted.
  claim every train in old @service.railway.trains {
    train.leg == :at_halt
      or not network.is_intact(train.halt, train.route)
      or @service.railway.trains.has(train)
  }

  // Nor does any set out, or turn back.
  claim every it in @service.railway.trains {
    it.leg == :at_halt or (old @service.railway.trains).has(it)
  }

  // Nobody's journey is cut short while their train's track and halt are still there.
  claim every train in old @service.railway.trains {
    not network.is_intact(train.halt, train.route) or every it in old @service.villagers {
      not it.is_aboard(train) or @service.villagers.has(it)
    }
  }

  @service.rebuild(network, @now, @bars)
}

spec fn rebuilt(evening: Evening, network: Network) -> Evening {
  var after = evening
  after.rebuild(network)
  after
}

// Takes in a change to the railway. The first trains have already set out when the clock says 7:00,
// so if a timetable changes then, the evening is worked out again from its beginning.
pub fn Evening.follow(edit self, network: Network) {
  claim if old @now == 0 and network.layout.timetables != old @service.network.layout.timetables {
    identical(self, Evening(network))
  } else {
    identical(self, rebuilt(old self, network))
  }

  is_retimed = network.layout.timetables != @service.network.layout.timetables
  if @now == 0 and is_retimed { self = Evening(network) } else { @rebuild(network) }
}

// Any villager in the band can be asked for a solo, unless they're taking one or are stranded.
pub fn Evening.can_ask(self, musician: Musician) -> Bool {
  musician != bassist
    and @band.has(musician)
    and @band.solo?.musician != musician
    and @service.halt_of(musician) is not none
}

// Asks the musician for a solo, or takes back a request that stands.
pub fn Evening.toggle_request(edit self, musician: Musician) {
  spec is_backing = (old @band).has(musician) and (old @band).solo?.musician != musician
  spec is_villager_with_line = musician != bassist and (old @service).halt_of(musician) is not none
  claim @band.is_asked(musician)
    == (is_backing and is_villager_with_line and not old @band.is_asked(musician))

  // Nothing else changes, so no train moves, no timetable changes and nobody jumps the queue.
  claim @now == old @now and identical(@service, old @service) and @bars == old @bars
  claim @band.solo == old @band.solo and @band.players.size == old @band.players.size
  claim every i, it in old @band.players {
    @band.players[i] == it
      or (it.musician == musician
        and @band.players[i] == Player { ..it, is_asked: not it.is_asked })
  }

  if @can_ask(musician) or @band.is_asked(musician) { @band.toggle_request(musician) }
}

pub fn Evening.advance(edit self) {
  claim @now == old @now + 1 and identical(@service.network, old @service.network)

  // No train jumps along its line, or vanishes from it.
  claim trains_carry_on(old @service.railway, @service.railway)

  // No train sets out earlier than its timetable allows.
  claim none_set_out_early(old @service, @service.railway, @now)

  // After 10:00, nobody sets out who has already played.
  claim @now <= last_train or every it in @service.villagers {
    it.place is not :riding_out(_)
      or (old @service.villagers).has(it)
      or every bar in old @bars { not bar.players.has(it.musician) }
  }

  // A train that waits for solos takes home only those who have finished one.
  claim none_missed_a_solo(old @service.villagers, @service, old @band, @now)

  // A request stands until its solo begins or its player leaves, and none arises by itself.
  claim every it in @band.players {
    it.is_asked == ((old @band).is_asked(it.musician) and @band.solo?.musician != it.musician)
  }

  // No train takes home someone whose request stands.
  claim none_left_while_asked(old @service.villagers, @service, old @band)

  // Someone who's been asked plays on, unless their cottage is gone or they have to walk home.
  claim every it in old @band.players {
    not it.is_asked
      or @band.has(it.musician)
      or (every cottage in @service.network.cottages { cottage.tenant != it.musician })
      or (@now >= closing_time and @service.halt_of(it.musician) is none)
  }

  // Only a solo makes someone count as having had one, and that ends when they leave the band.
  claim every it in @band.players {
    not @band.has_had_solo(it.musician)
      or (old @band).has_had_solo(it.musician)
      or @band.solo?.musician == it.musician
  }

  // People come to the session only as their train reaches the platform.
  claim every it in @service.villagers {
    it.place != :at_session
      or (old @service.villagers).has(it)
      or has_just_arrived(old @service, @service, it, @now)
  }

  // They leave only on a bar line, and in one of the three ways.
  claim every it in old @service.villagers {
    it.place != :at_session
      or @service.villagers.has(it)
      or (@now % beats_per_bar == 0 and has_just_left(@service, old @band, it.musician, @now))
  }

  // The band stays as it is in the middle of a bar.
  claim @now % beats_per_bar == 0 or identical(@band, old @band)

  // On a bar line, nobody who has already arrived is left out.
  claim if @now % beats_per_bar == 0 and not old @is_last_bar {
    every villager in @service.villagers {
      villager.place != :at_session or villager.since >= @now or @band.has(villager.musician)
    }
  }

  // A solo goes on until it ends or its player leaves.
  claim if solo_goes_on(old @band, @service, @now) { @band.solo == old @band.solo }

  // Then the rest of the phrase goes to whoever has waited longest, of all who are present.
  claim if @now % beats_per_bar == 0
      and not old @is_last_bar
      and not solo_goes_on(old @band, @service, @now) {
    @band.solo is some(solo)
      and is_present(@service, solo.musician)
      and @now < solo.ends <= @now + beats_per_phrase
      and has_waited_longest(old @band, @service, solo.musician)
  }

  // The soloist's next wait begins when the solo ends, and everyone else keeps their place.
  claim every player in @band.players {
    player.waiting_since
      == if @band.solo is some(solo) and solo.musician == player.musician {
        solo.ends
      } else {
        wait_began(old @band, @service, player.musician)
      }
  }

  // Nobody takes two solos running while there's anyone else in the band.
  claim if @band.solo != old @band.solo and @band.solo?.musician == old @band.solo?.musician {
    every player in @band.players { player.musician == @band.solo?.musician }
  }

  @begin_beat(@now + 1)

  // Whoever was at the session and hasn't left is still in the band, if they were before.
  prove every it in old @service.villagers {
    it.place != :at_session
      or not @service.villagers.has(it)
      or not (old @band).has(it.musician)
      or @band.has(it.musician)
  }

  // Anyone who's present and not yet in the band arrived on this beat, and so hasn't waited at all.
  prove if @band.solo is some(solo) and @band.solo != old @band.solo {
    wait_began(old @band, @service, solo.musician) <= @now and every it in @band.players {
      wait_began(old @band, @service, solo.musician) <= wait_began(old @band, @service, it.musician)
    }
  }
}

fn Evening.begin_beat(edit self, beat: Int) {
  proved require @now <= beat <= @now + 1
  claim none_set_out_early(old @service, @service.railway, beat)

  @now = beat
  if @is_last_bar { return }
  if @now % beats_per_section == 0 { @service.run_trains(@now) }
  held_trains = @service.railway.trains.count(train => train.is_held_at_signal())
  if @now % beats_per_bar != 0 {
    edit bar = @bars[@bars.size - 1]
    bar.held_trains = max(bar.held_trains, held_trains)
    return
  }

  @service.see_people_off(@band, @now)
  @band.begin_bar(@now, guests(@service, @now))
  @is_last_bar = @now % beats_per_phrase == 0 and @service.has_finished(@now)
  @bars.push(Bar {
    players: @band.players.map(player => player.musician),
    soloist: @band.solo?.musician,
    held_trains,
  })
}

// Someone who steps off the train right on a bar line still has to unpack, and waits for the next.
fn guests(service: Service, now: Int) -> List<Guest> {
  claim every guest in result { is_present(service, guest.musician) }
  claim result.has(Guest { musician: bassist, arrived: 0 })
  claim every guest in result {
    guest.arrived == (service.villager(guest.musician)?.since else 0)
      and (guest.musician == bassist or guest.arrived < now)
  }

  claim every villager in service.villagers {
    villager.place != :at_session
      or villager.since >= now
      or result.has(Guest { musician: villager.musician, arrived: villager.since })
  }

  var ready: List<Guest> = [Guest { musician: bassist, arrived: 0 }]
  for villager in service.villagers {
    if villager.place == :at_session and villager.since < now {
      ready.push(Guest { musician: villager.musician, arrived: villager.since })
    }
  }

  ready
}

// Those who left the band as this bar began.
pub fn Evening.leavers(self) -> List<Musician> {
  previous = @bars.get(@bars.size - 2) else return []
  previous.players.filter(player => not @band.has(player))
}

pub fn Evening.is_last_beat(self) -> Bool {
  @is_last_bar and @now % beats_per_bar == beats_per_bar - 1
}

// Every bar of the evening, past and to come, if the player changes nothing more.
pub fn Evening.chart(self) -> List<Bar> {
  var future = copy self
  while not future.is_last_bar { future.advance() }
  future.bars
}

// The evening begins at seven o'clock.
pub fn clock_time(beat: Int) -> Text { "{(6 + beat / 60) % 12 + 1}:{(beat % 60).zero_pad(2)}" }
