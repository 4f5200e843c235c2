import ../rules/plans { network_of }
import ../rules/samples

test "all evening, everyone in the band plays in each bar, and only between its bar lines" {
  tune = each(tunes.tunes)
  beat_seconds = 60.0 / F64(tune.beats_a_minute)
  var evening = Evening(network_of(samples.whole_valley))
  while not evening.is_last_bar {
    members = Set.of(evening.band.players.map(player => player.musician))
    var heard = Set<Musician>()
    for beat in 0..4 {
      for cue in cues_of_beat(evening, tune) {
        expect 0.0 <= cue.delay < beat_seconds and cue.seconds > 0.1 and cue.loudness > 0.1
        expect cue.delay + cue.seconds <= F64(4 - beat) * beat_seconds + 1e-9
        heard.add(cue.player)
      }

      evening.advance()
    }

    expect heard == members
  }
}
