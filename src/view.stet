// What the screen shows, and what each key does.
import extra/term_ui as ui
import extra/tui { Frame, Run, Style }
import ./app { App, min_chart_years }
import ./chart { Scene }
import ./colors
import ./ending
import ./help
import ./keys
import ./puzzle { Beam, Level }
import ./record { Verdict }
import ./refusals
import ./rings { Position, present }
import ./shed

const min_columns = 80
const min_rows = 24
const shed_column_width = 40

// So `follow_beam` always has the room that it requires.
claim chart.wide_years(min_columns) >= min_chart_years

const wide_keys: List<(Str, Str)> = [
  ("←→", "slide"),
  ("PgUp PgDn", "by ten"),
  ("↑↓", "beam"),
  ("x", "aside"),
  ("z", "zoom"),
  ("Enter", "date"),
  ("?", "help"),
  ("q", "quit"),
]

const close_keys: List<(Str, Str)> = [
  ("←→", "slide"),
  (", .", "lens"),
  ("m", "missing ring"),
  ("z", "zoom out"),
  ("Enter", "date"),
  ("?", "help"),
  ("q", "quit"),
]

// This runs several times after every key, so only a handler may make a move.
pub fn show(edit app: App) {
  ui.with_size((columns, rows) => {
    if columns < min_columns or rows < min_rows {
      ui.text("Make the terminal at least {min_columns} by {min_rows}, or press q to quit.")
    } else {
      title(app, columns)
      page(edit app, columns)
    }
  })

  if ui.is_pressed(:char('q')) {
    if app.has_work_to_lose() { app.is_confirming_quit = true } else { ui.quit() }
  }

  if app.is_confirming_quit { quit_dialog(edit app) }
}

fn page(edit app: App, columns: Size) {
  if app.is_reading_help {
    help.show(app.level())
    if ui.is_pressed(:enter) or ui.is_pressed(:escape) or ui.is_pressed(:char('?')) {
      app.is_reading_help = false
    }
  } else if app.game.is_chain_dated() {
    ending.show(edit app)
  } else {
    workbench(edit app, columns)
  }
}

fn quit_dialog(edit app: App) {
  ui.dialog("quit", "Leave the valley?", () => {
    ui.text("The beams that you've dated won't be saved.")
    keys.line([("y", "quit"), ("n", "keep playing")])
    if ui.is_pressed(:char('y')) { ui.quit() }
    if ui.is_pressed(:char('n')) or ui.is_pressed(:escape) { app.is_confirming_quit = false }
  })
}

fn workbench(edit app: App, columns: Size) {
  // This is safe to repeat, and here it comes after every kind of move, and after a resize.
  app.follow_beam(chart.wide_years(columns))

  ui.canvas(height: :fixed(1), (edit frame) => chart.draw_overview(edit frame, scene(app)))
  ui.canvas(height: :at_most(chart.max_rows), (edit frame) => match app.lens {
    none => chart.draw_wide(edit frame, scene(app), app.middle_year)
    some(lens) => chart.draw_close(
      edit frame,
      scene(app),
      app.position().bark_year - lens,
      shows_fit: app.assessment() is not none,
    )
  })

  score_line(app)
  notice_line(app)
  if app.level() is :master { opinions_line(app) } else { ui.separator() }
  ui.canvas(height: :fixed(shed_rows(app)), (edit frame) => draw_shed(edit frame, app))
  ui.spacer()
  keys.line(if app.lens is none { wide_keys } else { close_keys })

  if ui.is_pressed(:left) { app.slide(-1) }
  if ui.is_pressed(:right) { app.slide(1) }
  if ui.is_pressed(:page_up) { app.slide(-10) }
  if ui.is_pressed(:page_down) { app.slide(10) }
  if ui.is_pressed(:up) { app.pick(-1) }
  if ui.is_pressed(:down) { app.pick(1) }
  if ui.is_pressed(:char('x')) { app.set_aside() }
  if ui.is_pressed(:char('z')) { app.toggle_zoom() }
  if ui.is_pressed(:char(',')) { app.move_lens(-1) }
  if ui.is_pressed(:char('.')) { app.move_lens(1) }
  if ui.is_pressed(:char('m')) { app.toggle_mark() }
  if ui.is_pressed(:enter) { app.date() }
  if app.level() is :master and ui.is_pressed(:char('s')) { app.ask() }
  if ui.is_pressed(:char('?')) { app.is_reading_help = true }
}

// The title and the line of keys are both full, so this takes the end of the rule above the shed.
fn opinions_line(app: App) {
  left = app.game.opinions_left().with_noun("opinion", "opinions")
  ui.row(gap: 2, () => {
    ui.column(width: :fill, () => ui.separator())
    keys.line([("s", "ask")])
    ui.label(left, style: colors.hopeful)
  })
}

fn scene(app: App) -> Scene {
  Scene { record: app.game.record(), beam: app.beam().rings, position: app.position() }
}

fn title(app: App, columns: Size) {
  name = "Dating Old Timbers"
  valley = "{valley_word(app.level())} {app.valley_number}"
  mistakes = app.game.mistakes.with_noun("mistake", "mistakes")
  record = "record {app.game.record().first_year()}–{present}"

  // A very long valley number takes the name's place. The spacer has a gap on each side.
  has_room = "{name}  {valley}    {mistakes}  {record}".char_count() <= columns
  ui.row(gap: 2, () => {
    if has_room { ui.label(name, style: colors.heading) }
    ui.label(valley, style: colors.faint)
    ui.spacer()
    ui.label(mistakes, style: colors.faint)
    ui.label(record, style: colors.record)
  })
}

table valley_word(level: Level) -> Str {
  :ordinary => "valley"
  :master   => "master valley"
}

table verdict_look(verdict: Verdict) -> (Str, Style) {
  :too_short => ("too little overlap to tell", colors.faint)
  :poor      => ("no match", colors.faint)
  :promising => ("part of it matches", colors.hopeful)
  :strong    => ("a strong match", colors.good)
}

fn span(beam: Beam, position: Position) -> Text {
  "{position.oldest_year(beam.rings.size)}–{position.bark_year}"
}

fn score_line(app: App) {
  beam = app.beam()
  position = app.position()
  (score, (words, style)) = match app.assessment() {
    some(shown) => ("{shown.score}", verdict_look(shown.verdict))
    none if app.overlaps_enough() => ("?", ("judge it by eye", colors.faint))
    none => ("?", verdict_look(:too_short))
  }

  // The chart may not reach the mark.
  mark = position.marked_year().map(year => "  ∅ {year}") else ""
  ui.styled_text([
    Run { text: "{beam.source.title} at {span(beam, position)}".pad_end(34), style: colors.beam },
    Run { text: "score " + score.pad_start(3) + "  " },
    Run { text: words, style },
    Run { text: mark, style: colors.heading },
  ])
}

fn notice_line(app: App) {
  match app.notice {
    none => ui.label("")
    some(:dated(index)) => {
      beam = app.game.puzzle.beams[index]
      reach = "The record now reaches {app.game.record().first_year()}."
      ui.label(
        "✓ {beam.source.title}: felled in {beam.truth.bark_year}. {reach}",
        style: colors.good,
      )
    }
    some(:set_aside(index)) => {
      ui.label("The {app.game.puzzle.beam(index).source.title} is set aside.")
    }
    some(:all_come_back) => ui.label("That was the last beam left, so they all come back.")
    some(:refused(refusal)) => refusals.show(refusal)
  }
}

// The shed has two columns.
fn shed_rows(app: App) -> Int { app.game.puzzle.shed_size().ceil_div(2) }

// A stray is drawn like any other undated beam.
fn draw_shed(edit frame: Frame, app: App) {
  rows = shed_rows(app)
  for slot, index in shed.in_order_of_name(app.game.puzzle) {
    beam = app.game.puzzle.beam(index)
    name = beam.source.title.pad_end(20)
    (line, style) = if app.game.is_dated(index) {
      ("✓ {name}{span(beam, beam.truth)}", colors.record)
    } else if index == app.held {
      ("▸ {name}{beam.tool_marks().title}", Style { ..colors.beam, bold: true })
    } else if app.is_aside[index] {
      ("- {name}{beam.tool_marks().title}", colors.faint)
    } else {
      ("  {name}{beam.tool_marks().title}", colors.plain)
    }

    frame.put(slot / rows * shed_column_width, slot % rows, line, style)
  }
}
