// The title, and the controls for the evening.
import icons { Icon }
import ../state/session

pub view Masthead() {
  <header class="masthead">
    <h1>"Last Train " <em>"to the"</em> " Jam"</h1>
    <div class="controls">
      <button class="primary" on.click={session.toggle()}>
        <Icon name={if session.is_playing { icons.pause } else { icons.play }}/>
        if session.is_playing { "Pause" } else { "Play" }
      </button>
      <button on.click={session.skip_to_next_evening()}>
        <Icon name={icons.skip_forward}/>"Next evening"
      </button>
      <button
        class="icon"
        aria-label="Mute"
        data-tip="Mute"
        aria-pressed={session.is_muted}
        on.click={session.toggle_mute()}
      >
        <Icon name={if session.is_muted { icons.volume_x } else { icons.volume_2 }}/>
      </button>
    </div>
  </header>
}
