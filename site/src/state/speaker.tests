import ../music/tunes

// A train stands for two beats with its passengers aboard.
test "however far the sound lags, the echo is over before a train pulls out" {
  tune = each(tunes.tunes)
  expect longest_lead + synth.echo_seconds < 2.0 * tune.beat_seconds()
}
