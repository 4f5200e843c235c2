// Plays the synthesized sounds through Web Audio. It's a port, so that a test can listen in.
import browser
import ../music/cues { Cue }
import ../music/score { Sound }
import ../music/synth

pub port Speaker {
  play_beat(cues: [Cue], beat_seconds: F64)

  // Cuts off whatever is sounding, or is about to.
  hush()
}

// Sounds are scheduled this many seconds ahead, so that a late timer doesn't make them late.
const lead = 0.1

// The sound never falls further behind the picture than this.
const longest_lead = 0.3
const most_recordings = 600

// The players feed the platform, which reaches the output directly and by way of the echo.
data Rig { context: AudioContext, platform: GainNode, output: GainNode }

var audio: AudioContext? = none
var rig: Rig? = none
var next_beat_at: F64? = none
var clock_at_last_beat: F64? = none
var recordings = Map<(Sound, Size), AudioBuffer>()

pub data WebAudio {}

pub WebAudio is Speaker {
  fn play_beat(self, cues: [Cue], beat_seconds: F64) { schedule_beat(cues, beat_seconds) }
  fn hush(self) { cut_off() }
}

fn schedule_beat(cues: [Cue], beat_seconds: F64) {
  ready = ready_rig() else return
  now = ready.context.current_time
  start = if @next_beat_at is some(due) and due >= now { due } else { now + lead }
  @next_beat_at = start + beat_seconds
  for cue in cues { schedule(ready, cue, start) }
}

fn schedule(ready: Rig, cue: Cue, beat_start: F64) {
  source = AudioBufferSourceNode(ready.context, buffer: recording(cue))
  level = GainNode(ready.context, gain: cue.loudness)
  position = StereoPannerNode(ready.context, pan: F64(cue.player.spot()) * 0.12)
  source.connect(level)
  level.connect(position)
  position.connect(ready.platform)
  source.start(beat_start + cue.delay)

  // If a slow machine starts the note late, it still mustn't run over the bar line.
  source.stop(beat_start + cue.delay + cue.seconds)
}

// The next beat is played even if it comes before the audio clock has had time to move.
fn cut_off() {
  fade_out()
  @clock_at_last_beat = none
}

// The old rig is left to fade, and the next beat builds a new one.
fn fade_out() {
  fading = @rig.take() else return
  fading.output.gain.set_target_at_time(0, fading.context.current_time, 0.015)
  @next_beat_at = none
}

// A browser allows sound only after a click or a key press, so nothing is made until it's needed.
fn ready_rig() -> Rig? {
  if @audio is none and window.supports("AudioContext") {
    @audio = AudioContext(sample_rate: synth.sample_rate)
  }

  context = try @audio
  now = context.current_time
  is_suspended = context.state != :running
  has_stalled = @next_beat_at is some(due) and due > now + longest_lead
  if is_suspended or has_stalled { fade_out() }
  if is_suspended { wake(context) }

  // Beats that go by while the audio clock stands still are left out, or they'd all start at once.
  if @clock_at_last_beat == now { return none }
  @clock_at_last_beat = now

  if @rig is none { @rig = new_rig(context) }
  @rig
}

action wake(context: AudioContext) {
  restart if running

  await context.resume() catch _ { return }
}

fn new_rig(context: AudioContext) -> Rig {
  (platform, output) = (GainNode(context, gain: 0.55), GainNode(context, gain: 0.85))
  echo = ConvolverNode(context, buffer: buffer_of([synth.echo(0), synth.echo(1)]))
  echo_level = GainNode(context, gain: 0.4)

  // This keeps a full band from clipping, without leaving the lone bassist faint.
  limiter = DynamicsCompressorNode(context, threshold: -12, knee: 10, ratio: 8, attack: 0.002)
  platform.connect(limiter)
  platform.connect(echo)
  echo.connect(echo_level)
  echo_level.connect(limiter)
  limiter.connect(output)
  output.connect(context.destination)
  Rig { context, platform, output }
}

fn recording(cue: Cue) -> AudioBuffer {
  length = synth.samples_in(cue.seconds)
  if @recordings.get((cue.sound, length)) is some(found) { return found }
  if @recordings.size >= most_recordings { @recordings.clear() }

  made = buffer_of([synth.render(cue.sound, length)])
  @recordings[(cue.sound, length)] = made
  made
}

fn buffer_of(channels: [List<F32>]) -> AudioBuffer {
  buffer = AudioBuffer(
    length: channels[0].size,
    number_of_channels: channels.size,
    sample_rate: synth.sample_rate,
  )
  for channel, samples in channels { buffer.copy_to_channel(samples, channel) }
  buffer
}
