// Who is playing on the platform, and whose solo it is. Times are in beats.
import ./musician { Musician }

pub const beats_per_bar = 4

// A solo lasts for one phrase.
pub const bars_per_phrase = 4
pub const beats_per_phrase = bars_per_phrase * beats_per_bar

// Someone who has stepped off a train, and hasn't left yet.
pub data Guest { musician: Musician, arrived: Int }

// The wait for a solo begins when a player arrives, and begins again when their solo ends. A
// request from the audience stands until their next solo begins, and goes with them if they leave
// the band.
pub data Player { musician: Musician, joined: Int, waiting_since: Int, is_asked: Bool = false }

pub data Solo { musician: Musician, ends: Int }

pub type Band { pub readonly players: List<Player>, pub readonly solo: Solo? }
  // Everyone joined on a whole bar.
  claim every player in @players { player.joined % beats_per_bar == 0 }
  // Nobody has two places in the queue.
  claim every i, a in @players {
    every j, b in @players { i == j or a.musician != b.musician }
  }
  // A solo ends with a phrase, and its player's next wait begins then.
  claim if @solo is some(solo) {
    solo.ends % beats_per_phrase == 0 and any it in @players {
      it.musician == solo.musician and it.waiting_since == solo.ends
    }
  }
  // No request outlasts the beginning of its solo.
  claim every it in @players { not it.is_asked or @solo?.musician != it.musician }

pub fn Band.new() -> Band { Band { players: [], solo: none } }

pub fn Band.has(self, musician: Musician) -> Bool {
  @players.any(player => player.musician == musician)
}

// Whether the musician has a solo that goes on past `now`.
pub fn Band.is_in_mid_solo(self, musician: Musician, now: Int) -> Bool {
  @solo is some(solo) and solo.musician == musician and solo.ends > now
}

// Whether the musician has been given a solo on this visit. Until then, their wait dates from their
// arrival, which was before they joined.
pub fn Band.has_had_solo(self, musician: Musician) -> Bool {
  @players.any(player => player.musician == musician and player.waiting_since > player.joined)
}

pub fn Band.is_asked(self, musician: Musician) -> Bool {
  @players.any(player => player.musician == musician and player.is_asked)
}

// Asks the musician for a solo, or takes the request back.
pub fn Band.toggle_request(edit self, musician: Musician) {
  proved require @solo?.musician != musician

  for edit player in @players {
    if player.musician == musician { player.is_asked = not player.is_asked }
  }
}

// Whether the musician's wait for a solo had begun by `time`.
spec fn was_waiting_by(band: Band, guests: [Guest], musician: Musician, time: Int) -> Bool {
  if band.has(musician) {
    any player in band.players { player.musician == musician and player.waiting_since <= time }
  } else {
    any guest in guests { guest.musician == musician and guest.arrived <= time }
  }
}

// This is the only way to change who plays or solos, and it can only be called on a bar line.
pub fn Band.begin_bar(edit self, now: Int, guests: [Guest]) {
  proved require now % beats_per_bar == 0

  // The band is exactly those who are present.
  claim every player in @players { guests.any(guest => guest.musician == player.musician) }
  claim every guest in guests { @has(guest.musician) }

  // One of them has the solo, and it hasn't run over.
  claim if @solo is some(solo) {
    @has(solo.musician) and solo.ends > now
  } else {
    guests.is_empty()
  }

  // Nobody is cut off in the middle of a solo.
  claim every guest in guests {
    not old @is_in_mid_solo(guest.musician, now) or @solo == old @solo
  }

  // A new solo never passes over someone who has waited longer.
  claim if @solo is some(solo) and @solo != old @solo {
    every other in @players {
      other.musician == solo.musician
        or was_waiting_by(old self, guests, solo.musician, other.waiting_since)
    }
  }

  // A new solo is over within a phrase.
  claim if @solo is some(solo) and @solo != old @solo and now >= 0 {
    solo.ends <= now + beats_per_phrase
  }

  // Everyone but the soloist keeps their place, and a newcomer's wait began when they arrived.
  claim every player in @players {
    @solo?.musician == player.musician
      or if (old self).has(player.musician) {
        (old @players).has(player)
      } else {
        guests.has(Guest { musician: player.musician, arrived: player.waiting_since })
      }
  }

  // Only being given a solo makes someone count as having had one.
  claim if guests.all(guest => guest.arrived <= now) {
    every it in @players {
      it.waiting_since <= it.joined or (old @players).has(it) or @solo?.musician == it.musician
    }
  }

  // A request stands until its player is given the solo, and a newcomer has none.
  claim every it in @players {
    it.is_asked == ((old self).is_asked(it.musician) and @solo?.musician != it.musician)
  }

  @admit(now, guests)
  is_solo_going_on = @solo is some(solo) and solo.ends > now
  if not is_solo_going_on { @pass_solo(now - now % beats_per_phrase + beats_per_phrase) }
}

fn Band.admit(edit self, now: Int, guests: [Guest]) {
  proved require now % beats_per_bar == 0
  claim @solo == if guests.any(it => it.musician == old @solo?.musician) { old @solo } else { none }
  claim every player in @players { guests.any(guest => guest.musician == player.musician) }
  claim every guest in guests { @has(guest.musician) }

  // Those who stay keep their place in the queue, and a newcomer's wait began when they arrived.
  claim every player in @players {
    if (old self).has(player.musician) {
      (old @players).has(player)
    } else {
      player.joined == now
        and not player.is_asked
        and guests.has(Guest { musician: player.musician, arrived: player.waiting_since })
    }
  }

  if not guests.any(guest => guest.musician == @solo?.musician) { @solo = none }
  @players.retain(player => guests.any(guest => guest.musician == player.musician))
  for guest in guests {
    if @has(guest.musician) { continue }
    @players.push(Player { musician: guest.musician, joined: now, waiting_since: guest.arrived })
  }
}

fn Band.pass_solo(edit self, ends: Int) {
  proved require ends % beats_per_phrase == 0

  // The solo goes to whoever has waited longest.
  claim (@solo is none) == @players.is_empty()
  claim if @solo is some(solo) {
    any chosen in old @players {
      chosen.musician == solo.musician
        and every other in old @players { chosen.waiting_since <= other.waiting_since }
    }
  }

  // That player's wait starts over and any request is met. Everyone else keeps their place.
  claim @players.size == old @players.size
  claim every i, before in old @players {
    is_soloist = @solo?.musician == before.musician
    served = Player { ..before, waiting_since: ends, is_asked: false }
    @players[i] == if is_soloist { served } else { before }
  }

  chosen = @players.min_by(player => player.waiting_since)?.musician
  @solo = chosen.map(musician => Solo { musician, ends })
  for edit player in @players {
    if player.musician == chosen {
      player.waiting_since = ends
      player.is_asked = false
    }
  }
}
