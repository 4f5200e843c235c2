// The title, and the controls for the evening.
import icons { Icon }
import ../state/session
import ./help { Help }

pub view Masthead() {
  var shows_help = false

  <header class="masthead">
    <h1>"Last Train " <em>"to the"</em> " Jam"</h1>
    <div class="controls">
      <button class="primary" on.click={session.toggle()}>
        <Icon name={if session.is_playing { icons.pause } else { icons.play }}/>
        if session.is_playing { "Pause" } else { "Play" }
      </button>
      <button on.click={session.start_again()}>
        <Icon name={icons.skip_back}/>"Start again"
      </button>
      <button on.click={session.skip_to_next_evening()}>
        <Icon name={icons.skip_forward}/>"Next evening"
      </button>
    </div>
    <div class="extras">
      <button
        class="icon"
        aria-label="Mute"
        data-tip="Mute"
        aria-pressed={session.is_muted}
        on.click={session.toggle_mute()}
      >
        <Icon name={if session.is_muted { icons.volume_x } else { icons.volume_2 }}/>
      </button>
      <button class="icon" aria-label="Help" data-tip="How it works" on.click={@shows_help = true}>
        <Icon name={icons.circle_question_mark}/>
      </button>
    </div>
    if @shows_help { <Help on.close={@shows_help = false}/> }
  </header>
}
