// Makes the samples of every sound from sine waves and noise.
import math { tau }
import random
import ./score { Drum, Sound }

pub const sample_rate = 32_000

// A departing train stands for two beats with its passengers aboard. The echo has to be over by
// then, even in the fastest tune and with the sound lagging behind the picture.
pub const echo_seconds = 0.55

const cycle_length = 1024
const fade_length = 800

// A sound is exactly as long as it's asked to be, so it can't ring on after its note has ended.
pub fn render(sound: Sound, length: Size) -> List<F32> {
  claim result.size == length

  wave = match sound {
    :bass(pitch) => tone(:plucked, pitch, length)
    :fiddle(pitch) => tone(:bowed, pitch, length)
    :horn(pitch) => tone(:blown, pitch, length)
    :drum(drum) => hit(drum, length)
  }

  List.filled_by(length, i => F32(wave[i] * min(F64(length - 1 - i) / F64(fade_length), 1.0)))
}

// The sound of the station canopy, for one ear.
pub fn echo(ear: Int) -> List<F32> {
  var rng = random.new(ear), muffled = 0.0, samples = List<F32>()
  for i in 0..samples_in(echo_seconds) {
    muffled += 0.35 * (rng.float() * 2.0 - 1.0 - muffled)
    samples.push(F32(muffled * rise(seconds_at(i), 0.02) * decay(seconds_at(i), 0.16)))
  }

  samples
}

pub fn samples_in(seconds: F64) -> Size {
  (seconds * F64(sample_rate)).floor().to_int(0, 60 * sample_rate)
    else panic("no sound is that long")
}

fn seconds_at(sample: Int) -> F64 { F64(sample) / F64(sample_rate) }

fn decay(time: F64, seconds: F64) -> F64 { (-time / seconds).exp() }

fn rise(time: F64, seconds: F64) -> F64 { (time / seconds).clamp(0.0, 1.0) }

fn sine(cycles: F64) -> F64 { (tau * (cycles - cycles.floor())).sin() }

// A note starts flat by `scoop` and wavers by `vibrato`, which are fractions of its frequency.
table Voice | harmonics: Int | scoop: F64 | vibrato: F64 | breath: F64 {
  plucked   | 16             | -0.008     | 0.0          | 0.0
  bowed     | 24             | 0.012      | 0.008        | 0.03
  blown     | 20             | 0.035      | 0.005        | 0.012
}

// The strength of a harmonic when the note is at its brightest. The peaks are the body's
// resonances.
fn Voice.strength(self, harmonic: F64, hertz: F64) -> F64 {
  match self {
    :plucked => 1.0 / harmonic
    :bowed => (0.6 + peak(hertz, 480.0, 180.0) + 1.3 * peak(hertz, 2500.0, 700.0)) / harmonic
      * peak(hertz, 0.0, 4500.0)
    :blown => (0.25 + peak(hertz, 1100.0, 650.0)) / harmonic.sqrt() * peak(hertz, 0.0, 3000.0)
  }
}

fn peak(hertz: F64, center: F64, width: F64) -> F64 {
  1.0 / (1.0 + ((hertz - center) / width).powi(2))
}

// How loud and how bright a note is, some time after it starts.
fn Voice.shape(self, time: F64) -> (F64, F64) {
  match self {
    :plucked => (0.75 * rise(time, 0.006) * decay(time, 0.55), 0.12 + 0.88 * decay(time, 0.08))
    :bowed => (0.36 * rise(time, 0.04), 0.55 + 0.45 * rise(time, 0.15))
    :blown => (
      rise(time, 0.025) * (0.42 + 0.14 * decay(time, 0.12)),
      rise(time, 0.055) * (0.6 + 0.4 * decay(time, 0.3)),
    )
  }
}

// A tone moves between a mellow wave and a bright one, as an instrument does when it's played
// harder.
fn tone(voice: Voice, pitch: Int, length: Size) -> List<F64> {
  hertz = 440.0 * (F64(pitch - 69) / 12.0).exp2()
  (mellow, bright) = (one_cycle(voice, hertz, 0.45), one_cycle(voice, hertz, 0.0))
  var rng = random.new(pitch), phase = 0.0, samples = List<F64>()
  for i in 0..length {
    time = seconds_at(i)
    waver = voice.vibrato * rise(time - 0.12, 0.25) * sine(5.7 * time)
    phase += hertz * (1.0 + waver - voice.scoop * decay(time, 0.025)) / F64(sample_rate)
    (level, brightness) = voice.shape(time)
    wave = read_cycle(mellow, phase) * (1.0 - brightness) + read_cycle(bright, phase) * brightness
    samples.push(level * (wave + voice.breath * (rng.float() - 0.5)))
  }

  samples
}

// One cycle of a wave that peaks at 1. `damping` weakens each harmonic more than the one before.
fn one_cycle(voice: Voice, hertz: F64, damping: F64) -> List<F64> {
  var cycle = List.filled(cycle_length, 0.0)
  for number in 1..=voice.harmonics {
    harmonic = F64(number)
    if harmonic * hertz > 0.4 * F64(sample_rate) { break }
    strength = voice.strength(harmonic, harmonic * hertz) * (-damping * harmonic).exp()
    for i in 0..cycle_length {
      cycle[i] += strength * sine(harmonic * F64(i) / F64(cycle_length))
    }
  }

  height = cycle.map(sample => sample.abs()).max() else panic("a cycle has samples")
  cycle.map(sample => sample / height)
}

fn read_cycle(cycle: [F64], phase: F64) -> F64 {
  position = (phase - phase.floor()) * F64(cycle_length)
  before = position.floor().to_int_clamped(0, cycle_length - 1)
  cycle[before] + (cycle[(before + 1) % cycle_length] - cycle[before]) * (position - F64(before))
}

fn hit(drum: Drum, length: Size) -> List<F64> {
  var rng = random.new(Int(drum)), previous = 0.0, samples = List<F64>()
  for i in 0..length {
    noise = rng.float() * 2.0 - 1.0
    (rattle, hiss) = ((noise + previous) / 2.0, (noise - previous) / 2.0)
    samples.push(rise(seconds_at(i), 0.001) * drum_sample(drum, seconds_at(i), rattle, hiss))
    previous = noise
  }

  samples
}

// `rattle` is the lower half of some noise, and `hiss` is its upper half.
fn drum_sample(drum: Drum, time: F64, rattle: F64, hiss: F64) -> F64 {
  match drum {
    :kick => 0.7 * skin(62.0, time) * decay(time, 0.09)
    :snare => 0.3 * skin(190.0, time) * decay(time, 0.04) + 0.55 * rattle * decay(time, 0.07)
    :high_tom => 0.6 * skin(175.0, time) * decay(time, 0.12) + 0.2 * rattle * decay(time, 0.01)
    :low_tom => 0.7 * skin(116.0, time) * decay(time, 0.16) + 0.2 * rattle * decay(time, 0.01)
    :ride => (0.2 * hiss + 0.035 * clang(time)) * (decay(time, 0.25) + decay(time, 0.012))
    :hi_hat => 0.4 * (hiss + 0.5 * rattle) * decay(time, 0.025)
    :shaker => 0.6 * hiss * rise(time, 0.02) * decay(time, 0.045)
    :woodblock => (0.6 * sine(930.0 * time) + 0.2 * sine(2170.0 * time)) * decay(time, 0.022)
  }
}

// A drumhead is stretched by the blow, so it starts sharp and settles.
fn skin(hertz: F64, time: F64) -> F64 { sine(hertz * (time + 0.02 * (1.0 - decay(time, 0.025)))) }

fn clang(time: F64) -> F64 {
  [3140.0, 4270.0, 5390.0, 6830.0].sum(hertz => sine(hertz * time))
}
