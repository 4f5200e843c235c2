// The band's vocabulary. A figure is one bar, with a character for each of its eight swung quavers,
// and a phrase is four figures with spaces between them.
//
//   1 to 9   that degree of the chord's scale
//   b        a semitone below the third             n   a semitone below the next bar's root
//   -        hold the note                          .   rest
//
// The letters in a drummer's figures are listed in score.stet.
import ../rules/musician { Instrument }

// The phrases that an instrument chooses among for a solo.
pub fn solos(instrument: Instrument) -> List<Text> {
  match instrument {
    :bass => [
      "1-.35-65 1-.3535n 1-8765b3 1-5-1.n-",
      "1.1.b35. 1.1.865n 13568-65 8-5-31n-",
      "8-.85-.5 1-b35-n- 8-.8653. 1-.12-n-",
      "1-3-5656 8-5-3.5n 1-3-5658 1--.5-n-",
    ]
    :drums => [
      "SsksS.Tk SsksS.Lk SsTtLlSs K.S.SsTL",
      "K.sS.sK. L.lL.lT. KsSsTsLs SsSsTTLL",
      "LlLS.lLk LlLS.tTk SsKSsKSs TtLlS.SS",
    ]
    :fiddle => [
      ".b358-65 .b359-85 35689865 3--21---",
      "8--98-5- 8--9853- 12356865 3-565---",
      "5656.3-. 5656.8-. 987653b3 5--.b31-",
      "35.58-98 5---.b35 85358598 653-1--.",
    ]
    :horn => [
      "5-.56-5. 5-.58-5. .8653b35 1--.b31-",
      ".1b35--- .1b38--- 9-8-6535 3-15---.",
      "8.8.8-65 3--..135 8.8.9865 b31-3---",
      "3--5--6- 5-b31-.. 3--5--89 8-565--.",
    ]
  }
}

// The phrases that a player chooses among behind someone else's solo. Players of one instrument
// have different chairs, so that each arrival adds something new to hear.
pub fn backings(instrument: Instrument, chair: Int) -> List<Text> {
  match (instrument, chair % 4) {
    (:bass, _) => ["1-3-5-n- 1-5-3-n- 1-2-3-n- 8-5-35n-", "1-5-8-n- 1-3-5-n- 8-5-3-n- 1-135-n-"]
    (:drums, 0) => ["X.HrX.Hr X.HrX.Hs X.HrX.Hr X.HsXsSt", "X.HrX.Hr X.HsX.Hr X.HrX.Hs X.HrSsTl"]
    (:drums, 1) => ["zzZzzzZz zzZzzzZz zzZzzzZz zzZzzZzZ"]
    (:drums, 2) => ["W.ww.wW. W.ww.w.w W.ww.wW. wwW.wwW."]
    (:drums, _) => ["l..t..tt l..t..l. l..t..tt l..t.tll"]
    (:fiddle, 0) => ["3------- 3---5--- 5---3--- 3--21-..", "5---3--- 3------. 3--5--3- 5------."]
    (:fiddle, 1) => ["..8...8. ..8...85 ..8...8. ..8..58."]
    (:fiddle, 2) => ["8------- 5---8--- 8------- 8----..."]
    (:fiddle, _) => [".5.5.3.. .5.5.1.. .5.5.3.. .3.5.8.."]
    (:horn, 0) => ["5-.3.... 5-.3..1. 5-.3.... .5.31-..", "...35-.. ...53-.. ...35-.. 1--.5-.."]
    (:horn, 1) => ["8-.5.... 8-.5..3. 8-.5.... .8.53-..", "...58-.. ...85-.. ...58-.. 3--.8-.."]
    (:horn, 2) => ["1-----.. 1---5-.. 1-----.. 5---1-.."]
    (:horn, _) => [".....53. ......5- .....53. ......1-"]
  }
}

// The bassist signs off with this.
pub const last_bar = "85b31---"
