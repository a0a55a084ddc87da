// Types into the view, which a Session runs with no terminal.
import extra/term_ui as ui
import extra/tui { Frame }
import ./app { App }
import ./puzzle { Level, Source }
import ./samples { small_puzzle }
import ./view

pub const enter = "\r"
pub const up = "\x1b[A"
pub const down = "\x1b[B"
pub const right = "\x1b[C"
pub const left = "\x1b[D"
pub const page_up = "\x1b[5~"
pub const page_down = "\x1b[6~"

pub data Player { app: App, session: ui.Session }

// In the small puzzle, she starts with the barn's beam in hand and its bark at 1989.
pub fn Player.new(size: (Int, Int) = (80, 24)) -> Player {
  Player { app: App.new(1, small_puzzle()), session: ui.Session.new(size) }
}

pub fn Player.frame_after(edit self, keys: Str) -> Frame {
  @session.send_keys(keys)
  @session.render((edit provider) => with ui.View = edit provider { view.show(edit @app) })
}

// Returns the text on the screen after these keys are typed.
pub fn Player.press(edit self, keys: Str) -> Text { @frame_after(keys).text() }

pub fn player_in(valley: Int, level: Level = :ordinary) -> Player {
  var player = Player.new()
  player.app = App.in_valley(valley, level)
  player
}

// Lays a beam with its bark ring in this year and just this mark, using only the keys.
pub fn Player.lay(edit self, source: Source, bark_year: Int, mark: Int? = none) -> Text {
  while @app.beam().source != source { _ = @press(down) }
  if @app.position().gap is not none { _ = @press("zmz") }
  years = bark_year - @app.position().bark_year
  _ = @press(if years < 0 { left.repeat(-years) } else { right.repeat(years) })
  if mark is some(year) {
    _ = @press("z" + ".".repeat(60) + ",".repeat(bark_year - year - 1) + "mz")
  }

  expect @app.position().bark_year == bark_year and @app.position().missing_year() == mark
  @press("")
}

// Presses Enter, and returns the count of mistakes that's then on the screen.
pub fn Player.mistakes_after_enter(edit self) -> Int {
  screen = @press(enter)
  (before, _) = screen.cut_text(" mistake")
  before.words().last()?.to_int() else panic("the title has no count")
}
