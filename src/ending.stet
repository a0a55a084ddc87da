// The last screen: the whole chain of beams, and the question that it answers.
import extra/term_ui as ui
import extra/tui { Frame, Run, Style }
import ./app { App, year_digits }
import ./colors
import ./keys
import ./puzzle { Level, Puzzle }
import ./refusals
import ./rings { present }
import ./shed
import ./valley

// The columns for a beam's name and years.
const label_columns = 31

pub fn show(edit app: App) {
  puzzle = app.game.puzzle
  ui.label("")
  ui.canvas(height: :fixed(puzzle.beams.size + 1), (edit frame) => draw_chain(edit frame, puzzle))
  ui.label("")
  if not puzzle.strays.is_empty() { name_strays(puzzle) }
  if app.game.is_won { celebrate(edit app) } else { ask_year(edit app) }
}

fn name_strays(puzzle: Puzzle) {
  strays = shed.in_order_of_name(puzzle).filter(index => puzzle.is_stray(index))
  names = strays.map(index => puzzle.beam(index).source.title).join(" and the ")
  ui.label("The {names} grew in another valley.")
  ui.label("")
}

fn draw_chain(edit frame: Frame, puzzle: Puzzle) {
  years = puzzle.records[puzzle.beams.size].widths.size
  draw_timber(
    edit frame,
    0,
    "Living tree",
    puzzle.records[0].first_year(),
    present,
    years,
    colors.record,
  )
  for n, beam in puzzle.beams {
    first = beam.truth.oldest_year(beam.rings.size)
    draw_timber(
      edit frame,
      n + 1,
      beam.source.title,
      first,
      beam.truth.bark_year,
      years,
      colors.beam,
    )
  }
}

// The row has room for `years` years, up to the present.
fn draw_timber(
  edit frame: Frame,
  row: Int,
  name: Str,
  first: Int,
  last: Int,
  years: Int,
  style: Style,
) {
  room = frame.columns - label_columns
  from = (present - first) * room / years
  to = (present - last) * room / years
  frame.put(0, row, "{name.pad_end(20)}{first}–{last}", colors.plain)
  frame.put(frame.columns - 1 - from, row, "▆".repeat(from - to + 1), style)
}

table all_dated(level: Level) -> Str {
  :ordinary => "Every beam is dated."
  :master   => "The valley's own beams are all dated."
}

fn ask_year(edit app: App) {
  ui.text("{all_dated(app.level())} Barns here went up in the year that their timber was felled.")
  ui.label("")
  ui.styled_text([
    Run { text: "In what year was the oldest barn built?  ", style: colors.heading },
    Run { text: app.typed_year.pad_end(year_digits, '_'), style: colors.hopeful },
  ])
  if app.notice is some(:refused(refusal)) { refusals.show(refusal) }

  ui.spacer()
  keys.line([("0–9", "type the year"), ("Backspace", "erase"), ("Enter", "answer"), ("q", "quit")])

  for digit in "0123456789".chars {
    if ui.is_pressed(:char(digit)) { app.type_digit(digit) }
  }

  // Some terminals send Backspace as Ctrl-H.
  if ui.is_pressed(:backspace) or ui.is_pressed(:char('h'), mods: :ctrl) { app.erase_digit() }
  if ui.is_pressed(:enter) { app.name_year() }
}

fn celebrate(edit app: App) {
  puzzle = app.game.puzzle
  year = puzzle.barn_year()
  ui.row(gap: 4, () => {
    ui.column(() => for line in barn_picture(year) { ui.label(line, style: colors.beam) })
    ui.column(width: :fill, () => {
      ui.label("")
      ui.label("The oldest barn was built in {year}.", style: colors.good)
      ui.label("")
      ui.text(
        "The {puzzle.oldest_barn().source.title} has held its roof up for {present - year} years."
      )
      ui.label("")
      ui.text(praise(app.game.mistakes))
      if app.level() is :master {
        asked = app.game.opinions.size.with_noun("second opinion", "second opinions")
        ui.label("You asked for {asked}.")
      }
    })
  })

  ui.spacer()
  other = other_level(app.level())
  keys.line([("n", "new valley"), ("l", "{other.name} level"), ("q", "quit")])

  if ui.is_pressed(:char('n')) { app = App.in_valley(valley.random_number(), app.level()) }
  if ui.is_pressed(:char('l')) { app = App.in_valley(valley.random_number(), other) }
}

table other_level(level: Level) -> Level {
  :ordinary => :master
  :master   => :ordinary
}

table praise(mistakes: Size) -> Str {
  0     => "You didn't make one mistake. The valley's historian is lost for words."
  1..=3 => "The valley's historian orders a plaque."
  else  => "It took some tries, but the rings don't lie."
}

fn barn_picture(year: Int) -> List<Text> {
  [
    `        _.-^-._`,
    `     .-'       '-.`,
    `   .'    ` + "{year} " + `    '.`,
    `  /_________________\`,
    `   |    _______    |`,
    `   | []|\  |  /|[] |`,
    `   |   | > | < |   |`,
    `,,,|___|/__|__\|___|,,,`,
  ]
}
