import ./tunes

// How much of a frequency the samples hold.
fn strength_at(samples: [F32], hertz: F64) -> F64 {
  var real = 0.0, imaginary = 0.0
  for i, sample in samples {
    angle = tau * hertz * F64(i) / 32000.0
    real += F64(sample) * angle.cos()
    imaginary += F64(sample) * angle.sin()
  }

  real.hypot(imaginary)
}

fn loudness(samples: [F32]) -> F64 { (samples.sum(it => F64(it * it)) / F64(samples.size)).sqrt() }

test "each instrument is in tune" {
  (sound, hertz) =
    each((Sound.bass(45), 110.0), (Sound.fiddle(69), 440.0), (Sound.horn(60), 261.63))
  samples = render(sound, 16_000)
  for wrong in [0.5, 0.944, 1.059] {
    expect strength_at(samples, hertz) > 4.0 * strength_at(samples, hertz * wrong)
  }
}

test "no soloist drowns the others" {
  sound = each(Sound.bass(41), Sound.fiddle(64), Sound.fiddle(84), Sound.horn(55), Sound.horn(76))
  expect 0.15 < loudness(render(sound, 12_000)) < 0.36
}

test "every sound can be heard, never clips, and starts and ends without a click" {
  tones: List<Sound> = [:bass(30), :bass(61), :fiddle(57), :fiddle(87), :horn(48), :horn(80)]
  for sound in tones + Drum.all.map(drum => Sound.drum(drum)) {
    samples = render(sound, 5000)
    expect loudness(samples) > 0.02 and samples.all(sample => sample.abs() <= 1.0)
    expect samples[0] == 0.0 and samples[4999] == 0.0
  }
}

test "the echo has died away before a train pulls out" {
  expect echo(0).size == samples_in(echo_seconds)
  for tune in tunes.tunes { expect echo_seconds < 2.0 * tune.beat_seconds() }
}
