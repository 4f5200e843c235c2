// The tool that the player has chosen.
import ../rules/layout { Tool }

pub var tool = Tool.track

// A finger can slide the board along instead of building on it.
pub var is_sliding = false

pub fn choose(chosen: Tool) {
  @tool = chosen
  @is_sliding = false
}

pub fn toggle_sliding() { @is_sliding = not @is_sliding }
