// Layouts that several files of tests share.
import ./layout
import ./network { Network }
import ./plan_text { layout_of, plan_of }
import ./timetable { Timetable }

pub fn network_of(plan: [Text]) -> Network { Network(layout_of(plan)) }

pub const slowest = Timetable { first_train: 180, layover: 64, waits_for_solos: true }

// Gives the halt that has this name a timetable.
pub fn with_timetable(plan: [Text], name: Str, timetable: Timetable) -> List<Text> {
  var built = layout_of(plan)
  halt = Network(built).halts.first_where(it => layout.halt_name(it.number) == name)
  built.set_timetable(halt?.cell else panic("there's no such halt"), timetable)
  plan_of(built)
}

// Nell, a fiddler, lives five sections from the west platform.
pub const one_village: List<Text> = ["", "", "", "", "..a", "...A===="]

pub fn nells_line(timetable: Timetable) -> List<Text> {
  with_timetable(one_village, "Bowfield", timetable)
}

// Her line has a gap in it.
pub const broken_line: List<Text> = ["", "", "", "", "..a", "...A==.="]

// Her cottage has gone.
pub const no_cottage: List<Text> = ["", "", "", "", "", "...A===="]

// Otis, Ida and Joss use her halt too, which makes one more than its train has seats for.
pub const four_at_one_halt: List<Text> = ["", "", "", ".b", ".ca", "..dA===="]

// Otis, a horn player, lives six sections away, on a branch of Nell's line.
pub const shared_line: List<Text> = [
  "",
  "",
  "",
  "",
  "..a.....",
  "...A====",
  "......=.",
  "......=.",
  "......=B",
  ".......b",
]

// Nell's halt faces south, onto a line of nine sections.
pub const long_way_round: List<Text> = ["", "", "", "", "..a", "...A.===", "...=..=", "...===="]

// One more square gives that halt a line of five sections, to the east.
pub const short_cut: List<Text> = ["", "", "", "", "..a", "...A====", "...=..=", "...===="]
