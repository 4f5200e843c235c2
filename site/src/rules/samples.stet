// Ready-made layouts, written as plans.

// One village, whose line stops three squares short of the junction.
pub const first_village: List<Text> = [
  "...................",
  "...................",
  "...................",
  "...................",
  "..a................",
  "...A=..............",
]
