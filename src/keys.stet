// The line at the foot of each screen that lists its keys.
import extra/term_ui as ui
import extra/tui { Run }
import ./colors

pub fn line(keys: [(Str, Str)]) {
  var runs = List<Run>()
  for (key, action) in keys {
    if not runs.is_empty() { runs.push(Run { text: "  " }) }
    runs.push(Run { text: key, style: colors.heading })
    runs.push(Run { text: " {action}", style: colors.faint })
  }

  ui.styled_text(runs)
}
