// Types into the view, which a Session runs with no terminal.
import extra/term_ui as ui
import extra/tui { Frame }
import ./app { App }
import ./puzzle { Level, Puzzle, Source }
import ./samples { small_puzzle }
import ./valley
import ./view

pub const enter = "\r"
pub const escape = "\x1b"
pub const up = "\x1b[A"
pub const down = "\x1b[B"
pub const right = "\x1b[C"
pub const left = "\x1b[D"
pub const page_up = "\x1b[5~"
pub const page_down = "\x1b[6~"

pub data Player { app: App, session: ui.Session }

// In the small puzzle, she starts with the barn's beam in hand and its bark at 1989.
pub fn Player.new(size: (Int, Int) = (80, 24)) -> Player {
  Player { app: App.new(1, small_puzzle()), session: ui.Session.new(size) }
}

pub fn player_in(valley_number: Int, level: Level = :ordinary) -> Player {
  player_with(valley.puzzle_for(valley_number, level), valley_number)
}

pub fn player_with(take puzzle: Puzzle, valley_number: Int = 1) -> Player {
  Player { app: App.new(valley_number, puzzle), session: ui.Session.new((80, 24)) }
}

pub fn Player.frame_after(edit self, keys: Str) -> Frame {
  @session.send_keys(keys)
  @session.render((edit provider) => with ui.View = edit provider { view.show(edit @app) })
}

// Returns the text on the screen after these keys are typed.
pub fn Player.press(edit self, keys: Str) -> Text { @frame_after(keys).text() }

// Presses Enter, and returns the count of mistakes that's then on the screen.
pub fn Player.mistakes_after_enter(edit self) -> Int {
  screen = @press(enter)
  (before, _) = screen.cut_text(" mistake")
  before.words().last()?.to_int() else panic("the title has no count")
}

// Lays a beam with its bark ring in this year and just this mark, using only the keys. She's zoomed
// out before and after.
pub fn Player.lay(edit self, source: Source, bark_year: Int, marked_year: Int? = none) -> Text {
  while @app.beam().source != source { _ = @press(down) }
  if @app.position().mark is not none { _ = @press("zmz") }  // The lens starts on the mark.
  _ = @press(steps(bark_year - @app.position().bark_year, left, right))
  if marked_year is some(year) { @mark(year) }

  expect @app.position().bark_year == bark_year and @app.position().marked_year() == marked_year
  @press("")
}

// Lays the beam that's next in the chain at its true date.
pub fn Player.lay_next_beam(edit self) -> Text {
  beam = copy @app.game.puzzle.beams[@app.game.dated]
  @lay(beam.source, beam.truth.bark_year, beam.truth.marked_year())
}

// Zooms in, takes the lens to that year, presses m and zooms out.
pub fn Player.mark(edit self, year: Int) {
  _ = @press("z")
  lens_year = @app.position().bark_year - (@app.lens else panic("she was zoomed in already"))
  _ = @press(steps(year - lens_year, ",", ".") + "mz")
}

// Returns the keys that move something this many years later, or earlier if that's negative.
fn steps(years: Int, earlier: Str, later: Str) -> Text {
  if years < 0 { earlier.repeat(-years) } else { later.repeat(years) }
}

// Each beam's name in the ordinary valley and in the master one, its bark year and its mark.
const valley_1_dates: List<(Source, Source, Int, Int?)> = [
  (:holt_barn, :holt_barn, 1986, none),
  (:inn, :bridge, 1927, 1904),
  (:mill, :school, 1902, none),
  (:granary, :mill, 1880, none),
  (:chapel, :inn, 1821, 1811),
  (:crag_barn, :crag_barn, 1782, 1771),
  (:bridge, :chapel, 1771, none),
  (:tithe_barn, :tithe_barn, 1735, none),
]

// Dates valley 1's own beams without a mistake, until `count` are dated, and returns the screen.
pub fn Player.date_valley_1(edit self, count: Size = 8) -> Text {
  mistakes = @app.game.mistakes
  for (ordinary, master, bark_year, marked_year) in valley_1_dates[@app.game.dated..count] {
    screen = @lay(if @app.level() is :master { master } else { ordinary }, bark_year, marked_year)
    expect not screen.contains("another valley")
    expect @mistakes_after_enter() == mistakes and not @press("").contains("✗")
  }

  @press("")
}

// In the small puzzle, these keys lay the mill's beam at its true year, and zoom in on 1985,
// when it grew no ring.
pub const mill_zoomed = down + page_down + right + "z"

// After the mill's beam, the barn's starts at 1959, six years short.
pub const both_dated = mill_zoomed + "m" + enter + right.repeat(6) + enter

// Returns the screen after these keys are typed in the small puzzle.
pub fn screen_after(keys: Str) -> Text {
  var player = Player.new()
  player.press(keys)
}
