// Draws the record above the beam, with one bar for each year and the past on the left.
import extra/tui { Frame, Style }
import ./colors
import ./record { Fit, Record }
import ./rings { Position, Width, Year, is_narrow, max_width, present }
import ./valley { max_years }

// The columns on the left, for the labels.
const gutter = 7
const close_columns_per_year = 3
const max_bar_rows = 8

// The rows that each chart needs besides its bars.
const wide_text_rows = 3
const close_text_rows = 5
pub const max_rows = 2 * max_bar_rows + close_text_rows

const eighths = [" ", "▁", "▂", "▃", "▄", "▅", "▆", "▇", "█"]

pub data Scene { record: read Record, beam: [Width], position: Position }

fn Scene.beam_width_in(self, year: Year) -> Width? {
  @position.ring_in(year, @beam.size).map(ring => @beam[ring])
}

// The rows that a set of bars fills.
data Band { top: Int, rows: Int }

fn Band.end(self) -> Int { @top + @rows }

// How many years the zoomed-out chart has room for.
pub fn wide_years(columns: Int) -> Int { columns - gutter }

pub fn draw_wide(edit frame: Frame, scene: Scene, middle_year: Int) {
  rows = min((frame.rows - wide_text_rows) / 2, max_bar_rows)
  upper = Band { top: 1, rows }
  lower = Band { top: upper.end() + 1, rows }
  draw_labels(edit frame, upper, lower)

  years = wide_years(frame.columns)
  first_year = middle_year - years / 2
  for offset in 0..years {
    year = Year.of(first_year + offset) else continue
    column = gutter + offset
    if year % 10 == 0 and offset + 5 <= years { frame.put(column, 0, "╷{year}", colors.faint) }

    known = scene.record.width_in(year)
    width = scene.beam_width_in(year)
    lines_up =
      known is some(above) and width is some(below) and is_narrow(above) and is_narrow(below)
    line = if lines_up { "┃" } else { "┊" }
    if known is some(above) {
      draw_wide_ring(edit frame, column, upper, above, line, colors.record)
    }

    if width is some(below) {
      draw_wide_ring(edit frame, column, lower, below, line, colors.beam)
    }

    if lines_up { frame.put(column, upper.end(), line, colors.dry) }
    if scene.position.marked_year() == year {
      frame.put(column, lower.end() - 1, "∅", colors.heading)
    }
  }

  bark_year = scene.position.bark_year
  label = "bark {bark_year}┘"
  frame.put(
    gutter + bark_year - first_year - label.char_count() + 1,
    lower.end(),
    label,
    colors.beam,
  )
}

table fit_symbol(fit: Fit) -> (Str, Style) {
  :agrees     => ("=", colors.good)
  :clashes    => ("✗", colors.dry)
  :off_record => ("", colors.plain)
}

// Draws the years around the lens, with each ring's width and, if `shows_fit`, whether it agrees
// with the record.
pub fn draw_close(edit frame: Frame, scene: Scene, lens_year: Int, shows_fit: Bool) {
  rows = min((frame.rows - close_text_rows) / 2, max_bar_rows)
  upper = Band { top: 1, rows }
  seam = upper.end() + 1
  lower = Band { top: seam + 2, rows }
  draw_labels(edit frame, upper, lower)

  years = (frame.columns - gutter) / close_columns_per_year
  for offset in 0..years {
    year = Year.of(lens_year - years / 2 + offset) else continue
    column = gutter + offset * close_columns_per_year
    if year % 5 == 0 and offset + 2 <= years { frame.put(column, 0, "╷{year}", colors.faint) }

    if scene.record.width_in(year) is some(known) {
      draw_bar(edit frame, column, 2, upper, known, colors.record)
      frame.put(column, seam - 1, "{known}".pad_start(2), colors.record)
    }

    if scene.beam_width_in(year) is some(width) {
      if shows_fit {
        (symbol, style) = fit_symbol(scene.record.fit(width, year))
        frame.put(column + 1, seam, symbol, style)
      }

      frame.put(column, seam + 1, "{width}".pad_start(2), colors.beam)
      draw_bar(edit frame, column, 2, lower, width, colors.beam)
    }

    is_marked = scene.position.marked_year() == year
    if is_marked { frame.put(column + 1, seam + 1, "∅", colors.heading) }
    if year == lens_year {
      for row in seam - 1..=seam + 1 {
        frame.put(column - 1, row, "[", colors.heading)
        frame.put(column + 2, row, "]", colors.heading)
      }

      note = if is_marked { ", no ring" } else { "" }
      frame.put(column, lower.end(), "▲ {year}{note}", colors.heading)
    }
  }
}

fn draw_labels(edit frame: Frame, upper: Band, lower: Band) {
  frame.put(0, upper.end() - 1, "record", colors.record)
  frame.put(0, lower.end() - 1, "beam", colors.beam)
}

// A narrow ring is too small to catch the eye, so it gets a line above it.
fn draw_wide_ring(
  edit frame: Frame,
  column: Int,
  band: Band,
  width: Width,
  line: Str,
  style: Style,
) {
  if is_narrow(width) {
    for row in band.top..band.end() { frame.put(column, row, line, colors.dry) }
  }

  draw_bar(edit frame, column, 1, band, width, style)
}

fn draw_bar(edit frame: Frame, column: Int, columns: Size, band: Band, width: Width, style: Style) {
  height = (width * band.rows * 8).ceil_div(max_width)
  for level in 0..height.ceil_div(8) {
    cells = eighths[min(height - level * 8, 8)].repeat(columns)
    frame.put(
      column,
      band.end() - 1 - level,
      cells,
      if is_narrow(width) { colors.dry } else { style },
    )
  }
}

// Draws a span of years on one row, at a scale that the longest record fits.
fn draw_span(edit frame: Frame, row: Int, first: Int, last: Int, cell: Str, style: Style) {
  from = max(overview_column(frame, first), gutter)
  to = overview_column(frame, last)
  for column in from..=to { frame.put(column, row, cell, style) }
}

fn overview_column(frame: Frame, year: Int) -> Int {
  frame.columns - 1 - (present - year) * (frame.columns - gutter) / max_years
}

// Shows the whole record at once, and where the beam lies on it.
pub fn draw_overview(edit frame: Frame, scene: Scene) {
  position = scene.position
  frame.put(0, 0, "years", colors.faint)
  draw_span(edit frame, 0, present - max_years + 1, present, "·", colors.faint)
  draw_span(edit frame, 0, scene.record.first_year(), present, "━", colors.record)
  draw_span(
    edit frame,
    0,
    position.oldest_year(scene.beam.size),
    position.bark_year,
    "▒",
    colors.beam,
  )
}
