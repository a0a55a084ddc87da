// The screen as a whole: what's on it, that it fits, and that no key or resize upsets it.
import ./player {
  Player, both_dated, enter, mill_zoomed, player_in, player_with, right, screen_after,
}
import ./samples
import ./valley

test "the screen shows the record, the beam in hand and the shed" {
  screen = screen_after("")
  expect screen.contains("record 1970–2026")
  expect screen.contains("Holt Barn tie beam at 1939–1989")
  expect screen.contains("▸ Holt Barn tie beam") and screen.contains("  Mill lintel")
}

test "a small terminal asks for more room, and q still quits" {
  var player = Player.new(each((79, 24), (80, 23)))
  expect player.press("").contains("at least 80 by 24")
  _ = player.press("q")
  expect player.session.has_quit()
}

test "keys make no move while the terminal is too small" {
  var player = player_in(1)
  _ = player.press("x")
  _ = player.lay(:holt_barn, 1986, 1961)
  before = player.press("z")
  expect before.contains("▲ 1961, no ring") and before.contains("- Bridge pile")
  expect before.contains("score   6 ") and before.contains(" 0 mistakes")

  player.session.resize((79, 24))
  expect player.press("").contains("Make the terminal at least 80 by 24, or press q to quit.")
  _ = player.press(right + "xm" + enter)
  player.session.resize((80, 24))
  expect player.press("") == before
}

test "the score stays just under the chart, however tall the terminal is" {
  // Both sets of bars are the same height, so 24 rows leave one over.
  (size, spare_rows) = each(((80, 24), 1), ((80, 25), 0), ((130, 60), 0))
  var player = player_in(1)
  player.session.resize(size)
  screen = player.press("z")
  lines = screen.lines()
  lens_row = lines.find_where(line => line.contains("▲")) else panic("there's no lens")
  expect lines[lens_row + spare_rows + 1].contains("score")
  expect screen.contains("Mill lintel") and screen.contains("q quit") and not screen.contains("…")
}

test "the longest title, score line and keys all fit" {
  var player = player_with(valley.puzzle_for(1, :master), 99_999)
  for _ in 0..10 { _ = player.press(right + enter) }
  _ = player.lay(:holt_barn, 1955)
  screen = player.press(each("s", "sz"))
  expect screen.contains("master valley 99999") and screen.contains("10 mistakes  record 1937–2026")
  expect screen.contains("s ask  5 opinions") and screen.contains("q quit")
  expect not screen.contains("…")
}

test "the title is whole, however long the valley's number is" {
  puzzle = valley.puzzle_for(1, each(:ordinary, :master))
  powers = List.filled_by(19, digits => 10.pow(digits))
  for number in powers + [-10_000_515_278_465, Int.min_value(), Int.max_value()] {
    var player = player_with(puzzle, number)
    title = player.press("").lines()[0]
    expect title.contains("valley {number} ") and title.ends_with("0 mistakes  record 1937–2026")
    if 0 < number < 1_000_000_000_000 { expect title.starts_with("Dating Old Timbers  ") }
  }
}

type Move = listened_for(u8) | resize(u8, u8) | submit

test "whatever she presses, the beam stays on the record and the record stays true" (
  moves: List<Move>,
) {
  run_as_written()
  var player = Player.new()
  _ = player.press(each("", mill_zoomed, mill_zoomed + "m" + enter, both_dated))
  for move in moves.first_items(40) {
    match move {
      :listened_for(choice) => {
        events = player.session.active_events()
        player.session.send_event(events[choice % events.size])
      }
      :resize(columns, rows) => player.session.resize((70 + columns % 100, 20 + rows % 40))
      :submit => player.session.send_keys(enter)
    }

    _ = player.press("")
    app = player.app
    if player.session.has_quit() or app.valley_number != 1 { return }
    record = app.game.record()
    expect record.widths == samples.widths(2026, record.first_year())
    expect record.allows(app.beam().rings, app.position())
  }
}
