// One evening, a beat at a time. A beat of the music is a minute on the station clock.
import ./band { Band, Guest, beats_per_bar, beats_per_phrase }
import ./musician { Musician, bassist }
import ./network { Network }
import ./railway { beats_per_section }
import ./service { Service, has_just_arrived, has_just_left }

// What happened in one bar.
pub data Bar { players: List<Musician>, soloist: Musician?, held_trains: Int = 0 }

pub type Evening {
  pub readonly now: Int,
  pub readonly service: Service,
  pub readonly band: Band,
  // The bars so far, including the one that's being played.
  pub readonly bars: List<Bar>,
  pub readonly is_last_bar: Bool,
}
  // Nobody is in the band who hasn't arrived, or who has left.
  claim every player in @band.players { is_present(@service, player.musician) }

pub spec fn is_present(service: Service, musician: Musician) -> Bool {
  musician == bassist or any villager in service.villagers {
    villager.musician == musician and villager.place == :at_session
  }
}

pub fn Evening.new(network: Network) -> Evening {
  claim result.now == 0 and every it in result.service.villagers { it.place != :at_session }

  var evening = Evening {
    now: 0,
    service: Service(network),
    band: Band(),
    bars: [],
    is_last_bar: false,
  }

  evening.begin_beat()
  evening
}

pub fn Evening.rebuild(edit self, network: Network) {
  claim @now == old @now and identical(@band, old @band)

  // Building brings nobody to the session, and takes nobody from it.
  claim every it in @service.villagers {
    it.place != :at_session or (old @service.villagers).has(it)
  }

  claim every it in old @service.villagers { it.place != :at_session or @service.villagers.has(it) }

  // Nobody's journey is cut short while their train's track and halt are still there.
  claim every train in old @service.railway.trains {
    not network.is_intact(train.halt, train.route) or every it in old @service.villagers {
      not it.is_aboard(train) or @service.villagers.has(it)
    }
  }

  @service.rebuild(network, @now)
}

pub fn Evening.advance(edit self) {
  claim @now == old @now + 1

  // People come to the session only as their train reaches the platform.
  claim every it in @service.villagers {
    it.place != :at_session
      or (old @service.villagers).has(it)
      or has_just_arrived(old @service, @service, it, @now)
  }

  // They leave only on a bar line, and in one of the three ways.
  claim every it in old @service.villagers {
    it.place != :at_session
      or @service.villagers.has(it)
      or (@now % beats_per_bar == 0 and has_just_left(@service, old @band, it.musician, @now))
  }

  // The band stays as it is in the middle of a bar.
  claim @now % beats_per_bar == 0 or identical(@band, old @band)

  // On a bar line, nobody who has already arrived is left out.
  claim if @now % beats_per_bar == 0 and not old @is_last_bar {
    every villager in @service.villagers {
      villager.place != :at_session or villager.since >= @now or @band.has(villager.musician)
    }
  }

  @now += 1
  @begin_beat()
}

fn Evening.begin_beat(edit self) {
  if @is_last_bar { return }
  if @now % beats_per_section == 0 { @service.run_trains(@now) }
  if @now % beats_per_bar != 0 { return }

  @service.see_people_off(@band, @now)
  @band.begin_bar(@now, guests(@service, @now))
  @is_last_bar = @now % beats_per_phrase == 0 and @service.has_finished(@now)
  @bars.push(Bar {
    players: @band.players.map(player => player.musician),
    soloist: @band.solo?.musician,
    held_trains: @service.railway.trains.count(train => train.is_held_at_signal()),
  })
}

// Someone who steps off the train right on a bar line still has to unpack, and waits for the next.
fn guests(service: Service, now: Int) -> List<Guest> {
  claim every guest in result { is_present(service, guest.musician) }
  claim every villager in service.villagers {
    villager.place != :at_session
      or villager.since >= now
      or result.has(Guest { musician: villager.musician, arrived: villager.since })
  }

  var ready: List<Guest> = [Guest { musician: bassist, arrived: 0 }]
  for villager in service.villagers {
    if villager.place == :at_session and villager.since < now {
      ready.push(Guest { musician: villager.musician, arrived: villager.since })
    }
  }

  ready
}

pub fn Evening.is_last_beat(self) -> Bool {
  @is_last_bar and @now % beats_per_bar == beats_per_bar - 1
}

// Every bar of the evening, if the layout stays as it is from now on.
pub fn Evening.forecast(self) -> List<Bar> {
  var future = copy self
  while not future.is_last_bar { future.advance() }
  future.bars
}

// The evening begins at seven o'clock.
pub fn clock_time(beat: Int) -> Text { "{(6 + beat / 60) % 12 + 1}:{(beat % 60).zero_pad(2)}" }
