// The people who play. A cottage's number decides its tenant's name.

pub const max_cottages = 12

pub type CottageNumber = Int where 0 <= it < max_cottages

pub table Instrument | player: Str {
  bass               | "bassist"
  drums              | "drummer"
  fiddle             | "fiddler"
  horn               | "horn player"
}

pub data Musician { key number: Int, instrument: Instrument } where 0 <= number <= max_cottages

// The bassist is the stationmaster, and so needs neither a cottage nor a train.
pub const bassist = Musician { number: max_cottages, instrument: :bass }

const names: List<Text> = [
  "Nell", "Otis", "Ida", "Joss", "Mabel", "Kofi", "Rosa", "Abe", "Suki", "Dara", "Lev", "Pearl",
  "Walter",
]

pub fn Musician.name(self) -> Text { names[@number] }

pub fn Musician.possessive(self) -> Text {
  if @name() is "Otis" | "Joss" | "Kofi" | "Abe" | "Lev" | "Walter" { "his" } else { "her" }
}

// Where the musician stands, from -6 on the left to 6 on the right. The bassist is in the middle.
pub fn Musician.spot(self) -> Int {
  if self == bassist { return 0 }
  (@number / 2 + 1) * if @number % 2 == 0 { -1 } else { 1 }
}
