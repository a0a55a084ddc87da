// Types into the view, which a Session runs with no terminal.
import extra/term_ui as ui
import ./app { App }
import ./samples { small_puzzle }
import ./view

pub const enter = "\r"
pub const up = "\x1b[A"
pub const down = "\x1b[B"
pub const right = "\x1b[C"
pub const left = "\x1b[D"
pub const page_up = "\x1b[5~"
pub const page_down = "\x1b[6~"

pub data Player { app: App, session: ui.Session }

// In the small puzzle, she starts with the barn's beam in hand and its bark at 1989.
pub fn Player.new(size: (Int, Int) = (80, 24)) -> Player {
  Player { app: App.new(1, small_puzzle()), session: ui.Session.new(size) }
}

// Returns the text on the screen after these keys are typed.
pub fn Player.press(edit self, keys: Str) -> Text {
  @session.send_keys(keys)
  frame = @session.render((edit provider) => with ui.View = edit provider { view.show(edit @app) })
  frame.text()
}
