// Ready-made layouts, written as plans (see plan_text.stet).

// One village, whose line stops three squares short of the junction.
pub const first_village: List<Text> = [
  "...................",
  "...................",
  "...................",
  "...................",
  "..a................",
  "...A=..............",
]

// Six villages, with two pairs that share a line.
pub const whole_valley: List<Text> = [
  "....g..............",
  "....F==........c...",
  "......=========C...",
  ".........=.........",
  "..a................",
  "...A====...=====Dd.",
  "......=............",
  "...====..=.........",
  "...=.....=======E..",
  "..b=B............e.",
  "....f..............",
]
