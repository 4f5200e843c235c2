// Who is playing on the platform, and whose solo it is. Times are in beats.
import ./musician { Musician }

pub const beats_per_bar = 4

// A solo lasts for one phrase.
pub const bars_per_phrase = 4
pub const beats_per_phrase = bars_per_phrase * beats_per_bar

// Someone who has stepped off a train, and hasn't left yet.
pub data Guest { musician: Musician, arrived: Int }

// The wait for a solo begins when a player arrives, and begins again when their solo ends.
pub data Player { musician: Musician, joined: Int, waiting_since: Int }

pub data Solo { musician: Musician, ends: Int }

pub type Band { pub readonly players: List<Player>, pub readonly solo: Solo? }
  // Everyone joined on a whole bar.
  claim every player in @players { player.joined % beats_per_bar == 0 }

pub fn Band.new() -> Band { Band { players: [], solo: none } }

pub fn Band.has(self, musician: Musician) -> Bool {
  @players.any(player => player.musician == musician)
}

// Whether the musician has a solo that goes on past `now`.
pub fn Band.is_in_mid_solo(self, musician: Musician, now: Int) -> Bool {
  @solo is some(solo) and solo.musician == musician and solo.ends > now
}

// This is the only way to change a band, and it can only be called on a bar line.
pub fn Band.begin_bar(edit self, now: Int, guests: [Guest]) {
  proved require now % beats_per_bar == 0

  // The band is exactly those who are present.
  claim every player in @players { guests.any(guest => guest.musician == player.musician) }
  claim every guest in guests { @has(guest.musician) }

  @players.retain(player => guests.any(guest => guest.musician == player.musician))
  for guest in guests {
    if @has(guest.musician) { continue }
    @players.push(Player { musician: guest.musician, joined: now, waiting_since: guest.arrived })
  }

  is_solo_going_on = @solo is some(solo) and solo.ends > now and @has(solo.musician)
  if not is_solo_going_on { @pass_solo(now - now % beats_per_phrase + beats_per_phrase) }
}

fn Band.pass_solo(edit self, ends: Int) {
  // The solo goes to a player than whom nobody has waited longer.
  claim (@solo is none) == @players.is_empty()
  claim if @solo is some(solo) {
    any chosen in old @players {
      chosen.musician == solo.musician
        and every other in old @players { chosen.waiting_since <= other.waiting_since }
    }
  }

  // That player's wait starts over, and everyone else keeps their place in the queue.
  claim @players.size == old @players.size
  claim every i, before in old @players {
    is_soloist = @solo?.musician == before.musician
    @players[i] == if is_soloist { Player { ..before, waiting_since: ends } } else { before }
  }

  chosen = @players.min_by(player => player.waiting_since)?.musician
  @solo = chosen.map(musician => Solo { musician, ends })
  for edit player in @players {
    if player.musician == chosen { player.waiting_since = ends }
  }
}
