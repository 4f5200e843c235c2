// The evening that's being played, and the clock that drives it.
import ../music/tunes
import ../rules/evening { Evening }
import ./workshop

var evenings_played = 0
pub live tune = tunes.tunes[@evenings_played % tunes.tunes.size]
live beat_length = 1m / @tune.beats_a_minute

pub var tonight = Evening(workshop.joined)
pub var is_playing = false
pub var has_started = false

var beat_began = Clock.monotonic()
var into_beat = 0s

// The time in beats, which moves smoothly for the sake of the pictures.
pub live time = F64(@tonight.now) + min(@into_beat.float_seconds() / @tune.beat_seconds(), 0.999)

pub fn play() {
  if @is_playing { return }
  @is_playing = true
  @has_started = true
  @beat_began = Clock.monotonic() - @into_beat
}

pub fn toggle() {
  if @is_playing { @is_playing = false } else { play() }
}

pub fn skip_to_next_evening() {
  begin_next_evening()
  @beat_began = Clock.monotonic()
  begin_beat()
}

fn begin_next_evening() {
  @evenings_played += 1
  @tonight = Evening(workshop.joined)
}

fn begin_beat() { @into_beat = 0s }

// A timer keeps the beat, since a hidden tab gets no frames, and the band should play on there.
task keep_time {
  run while @is_playing
  restart on @evenings_played

  loop {
    await sleep(@beat_began + @beat_length - Clock.monotonic())

    // After a stall the band carries on from where it was, and doesn't rush to catch up.
    @beat_began = max(@beat_began + @beat_length, Clock.monotonic() - 100ms)
    if @tonight.is_last_beat() { begin_next_evening() } else { @tonight.advance() }
    begin_beat()
  }
}

task animate {
  run while @is_playing

  loop {
    _ = await Window.next_frame()
    @into_beat = Clock.monotonic() - @beat_began
  }
}

task follow_layout {
  restart on workshop.joined

  @tonight.rebuild(workshop.joined)
}
