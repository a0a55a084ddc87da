// Reads a screen as a player would, from its text alone.

pub fn trimmed_lines(screen: Str) -> List<Text> { screen.lines().map(line => "{line.trim_end()}") }

// Returns the words on one line, with one space between them.
pub fn squeezed(text: Str) -> Text { text.words().list().join(" ") }

pub fn score_line(screen: Str) -> Text {
  lines = trimmed_lines(screen)
  copy lines[row_where(screen.lines(), line => line.contains(" score "))]
}

// Returns this many rows of the shed, from the one that begins with the beam in hand.
pub fn shed_lines(screen: Str, count: Size) -> List<Text> {
  lines = trimmed_lines(screen)
  top = row_where(screen.lines(), line => line.starts_with("▸"))
  copy lines[top..top + count]
}

// The labels take up the columns before this one.
const first_column = 7

// What's drawn for one year. A bar's height is in eighths of a row. `between` is the cells between
// the two bars from the top down, with blanks left out and a space between rows.
pub data Drawn { year: Int, record_bar: Int, beam_bar: Int, between: Text }

pub data Reading { bar_rows: Int, years: List<Drawn> }

// The chart is found by its labels and its scale of years.
pub fn read_chart(screen: Str, is_zoomed: Bool) -> Reading {
  lines = screen.lines()
  columns = lines[0].char_count()
  cells = lines.map(line => line.pad_end(columns).char_list())
  scale = row_where(lines, line => line.contains("╷"))
  record_foot = row_where(lines, line => line.starts_with("record"))
  beam_foot = row_where(lines, line => line.starts_with("beam"))
  bar_rows = record_foot - scale
  beam_top = beam_foot - bar_rows + 1

  tick = cells[scale].find('╷') else panic("the scale has a tick")
  label = lines[scale].trim().trim_prefix("╷").first_bytes(4)
  tick_year = label.to_int() else panic("a tick has a year")

  // Zoomed in, a year has two columns and a space.
  (step, width) = if is_zoomed { (3, 2) } else { (1, 1) }
  years = List.filled_by((columns - first_column) / step, n => {
    column = first_column + n * step
    Drawn {
      year: tick_year + (column - tick) / step,
      record_bar: bar_height(cells[scale + 1..record_foot + 1], column),
      beam_bar: bar_height(cells[beam_top..beam_foot + 1], column),
      between: words_in(cells[record_foot + 1..beam_top], column, width),
    }
  })

  Reading { bar_rows, years }
}

// The years of the zoomed-out chart that have a solid line.
pub fn years_lined_up(screen: Str) -> List<Int> {
  drawn = read_chart(screen, is_zoomed: false).years
  drawn.filter(column => column.between == "┃").map(column => column.year)
}

fn row_where(lines: [Str], is_it: fn(Str) -> Bool) -> Size {
  lines.find_where(is_it) else panic("the screen has no such row")
}

fn bar_height(rows: [List<Char>], column: Int) -> Int {
  rows.sum(row => " ▁▂▃▄▅▆▇█".char_list().find(row[column]) else 0)
}

fn words_in(rows: [List<Char>], column: Int, width: Int) -> Text {
  texts = rows.map(row => row[column..column + width].map(cell => "{cell}").join(""))
  squeezed(texts.join(" "))
}
