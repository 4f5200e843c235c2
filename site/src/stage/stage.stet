// The band, seen from across the tracks.
import math { pi }
import ../music/score { notes_of_bar }
import ../rules/band { beats_per_bar }
import ../rules/evening { Evening }
import ../rules/musician { Musician, bassist }
import ../state/session
import ../state/tonight
import ./arrivals { Arrivals }
import ./backdrop { Platform, Sky, StationClock, height, width }
import ./figure { Figure }
import ./gesture { gesture_at }
import ./invitation { Invitation }

const spacing = 72.0
const beats_to_walk = 1.8

live notes = notes_of_bar(tonight.evening, session.tune)

// A narrow screen shows just as much of the platform as the players might need.
live width_in_use = 2.0 * spacing * (F64(furthest_spot()) + 0.7)

fn furthest_spot() -> Int {
  villagers = tonight.evening.service.villagers.map(villager => villager.musician)
  spots = (villagers + tonight.evening.leavers()).map(musician => musician.spot().abs())
  max(spots.max() else 0, 3)
}

pub view Stage() {
  <div class="stage" style.--zoom={F64(width) / @width_in_use}>
    <svg viewBox="0 0 {width} {height}" aria-hidden="true"><Sky darkness={session.darkness}/></svg>
    <svg viewBox="0 0 {width} {height}" role="img" aria-label="The band on the platform">
      <Arrivals service={tonight.evening.service}/>
      <Platform/>
      <StationClock minutes_past_seven={tonight.evening.now}/>
      <Performer musician={bassist} away={0.0}/>
      for visitor in visitors(tonight.evening, session.time) {
        <Performer musician={visitor.musician} away={visitor.away}/>
      }
    </svg>
    <Invitation/>
  </div>
}

// `away` goes from 1 to 0 as a musician walks on, and back as they leave.
data Visitor { key musician: Musician, away: F64 }

fn visitors(evening: Evening, time: F64) -> List<Visitor> {
  var found = List<Visitor>()
  for villager in evening.service.villagers {
    if villager.place != :at_session { continue }
    walked_on = (time - F64(villager.since)) / beats_to_walk
    found.push(Visitor { musician: villager.musician, away: max(1.0 - walked_on, 0.0) })
  }

  // However they leave, they walk off while their last note dies away.
  walked_off = time.floor_mod(F64(beats_per_bar)) / beats_to_walk
  if walked_off < 1.0 {
    for musician in evening.leavers() { found.push(Visitor { musician, away: walked_off }) }
  }

  found
}

view Performer(musician: Musician, away: F64) {
  live own_notes = @notes.filter(note => note.player == musician)
  live is_soloist = tonight.evening.band.solo?.musician == musician
  live x = F64(width / 2) + spacing * (F64(musician.spot()) + F64(musician.spot()).sign() * away)
  live sway = (session.time * pi).sin() * if @is_soloist { 5.0 } else { 2.0 }

  <g
    class="performer {musician.instrument.name}"
    class.soloist={@is_soloist}
    transform="translate({@x} 170)"
    opacity={1.0 - away * away}
  >
    <path class="spotlight" d="M-7 -150h14l43 148a50 8 0 0 1 -100 0z"/>
    <g transform="translate(0 {-5.0 * (away * 4.0 * pi).sin().abs()}) scale(1.1)">
      <Figure
        musician={musician}
        gesture={gesture_at(@own_notes, session.time.floor_mod(F64(beats_per_bar)))}
        sway={@sway}
      />
    </g>
    if @is_soloist { <RisingNotes/> }
    <text class="name" y="25">{musician.name()}</text>
  </g>
}

view RisingNotes() {
  for i in 0..3 {
    age = ((session.time + F64(i)) / 3.0).floor_mod(1.0)
    x = 24.0 + 22.0 * age + 6.0 * (age * 7.0 + F64(i)).sin()
    <path
      class="quaver"
      d="M{x} {-92.0 - 36.0 * age}a4 3 -20 1 1 -1.5 -3v-12q2 4 7 6q-3 1 -5.5 -1z"
      opacity={(age * pi).sin()}
    />
  }
}
