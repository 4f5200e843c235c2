// A browser makes no sound until it's clicked, so the first screen asks for a click.
import icons { Icon }
import ../board/guide
import ../rules/samples
import ../state/session

pub view Invitation() {
  if session.has_started { return }
  <div class="invitation">
    <button class="primary" on.click={session.play()}>
      <Icon name={icons.volume_2}/>"Listen in"
    </button>
    if guide.is_untouched {
      <button
        on.click={
          session.replace_board(samples.whole_valley)
          session.play()
        }
      >
        "Hear a full railway"
      </button>
    }
  </div>
}
