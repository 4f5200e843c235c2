// The clock that drives the evening, with its tune and its sound.
import ../music/cues { cues_of_beat }
import ../music/tunes
import ../rules/band { beats_per_bar }
import ./edits
import ./progress
import ./speaker { Speaker }
import ./tonight
import ./workshop

var evenings_played = 0
pub live tune = tunes.tunes[@evenings_played % tunes.tunes.size]
live beat_length = 1m / @tune.beats_a_minute

pub var is_playing = false
pub var is_muted = false
pub var has_started = false

var beat_began = Clock.monotonic()
var into_beat = 0s
var has_sounded_beat = false

// The time in beats, which moves smoothly for the sake of the pictures.
pub live time =
  F64(tonight.evening.now) + min(@into_beat.float_seconds() / @tune.beat_seconds(), 0.999)

// The network as it's drawn. The routes seldom change, so the track isn't redrawn on each beat.
live routes_in_use = tonight.evening.service.railway.trains.map(train => train.route)
pub live rails = workshop.joined.with_halts_facing(@routes_in_use)

// Night falls over the first two and a half hours.
pub live darkness = min(F64(tonight.evening.now) / 150.0, 1.0)

pub fn play() {
  if @is_playing { return }
  @is_playing = true
  @has_started = true
  @beat_began = Clock.monotonic() - @into_beat
  sound_beat()
}

// After the band has first started, a pause is the player's own choice.
pub fn start_once() {
  if not @has_started { play() }
}

fn pause() {
  @is_playing = false
  Speaker.hush()
}

pub fn toggle() {
  if @is_playing { pause() } else { play() }
}

pub fn toggle_mute() {
  @is_muted = not @is_muted
  Speaker.hush()
}

pub fn skip_to_next_evening() {
  @evenings_played += 1
  start_again()
}

// Replaces the whole board, and starts this evening again on it. Returns whether the board changed.
pub fn replace_board(plan: [Text]) -> ignorable Bool {
  claim start_again called

  has_changed = edits.replace_with(plan)
  start_again()
  has_changed
}

// Cuts the sound, and goes back to 7:00 at once. Every button that begins an evening comes here.
pub fn start_again() {
  claim Speaker.hush called and tonight.begin called
  claim before Speaker.play_beat(_, _) { tonight.begin returned _ }

  Speaker.hush()
  tonight.begin()
  @beat_began = Clock.monotonic()
  begin_beat()
}

fn begin_beat() {
  if tonight.evening.now % beats_per_bar == 0 { workshop.forget_lifted() }
  @into_beat = 0s
  @has_sounded_beat = false
  if @is_playing { sound_beat() }
}

fn sound_beat() {
  // The speaker gets nothing but the cues of the evening as it is now.
  claim before Speaker.play_beat(sent, _) {
    last cues_of_beat(played, _) returned cued
      and identical(played, tonight.evening)
      and identical(sent, cued)
  }

  if @has_sounded_beat { return }
  @has_sounded_beat = true
  if not @is_muted {
    Speaker.play_beat(cues_of_beat(tonight.evening, @tune), @tune.beat_seconds())
  }
}

// A timer keeps the beat, since a hidden tab gets no frames, and the band should play on there.
task keep_time {
  run while @is_playing
  restart on @beat_began, @beat_length

  loop {
    await sleep(@beat_began + @beat_length - Clock.monotonic())

    // After a stall the band carries on from where it was, and doesn't rush to catch up.
    @beat_began = max(@beat_began + @beat_length, Clock.monotonic() - 100ms)
    if tonight.evening.is_last_beat() {
      // An evening that ends by itself runs on into the next, with no cut in the sound or the beat.
      @evenings_played += 1
      tonight.begin()
    } else {
      tonight.advance()
    }

    begin_beat()
  }
}

task animate {
  run while @is_playing

  loop {
    _ = await Window.next_frame()
    @into_beat = Clock.monotonic() - @beat_began
  }
}

task judge_goals {
  restart on tonight.evening.bars.size

  if @has_started { progress.record(tonight.evening.bars) }
}
