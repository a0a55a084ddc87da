import ./player {
  Player, both_dated, down, enter, left, mill_zoomed, page_down, page_up, player_in, player_with,
  right, screen_after, up,
}
import ./puzzle { Puzzle }
import ./samples { barn, living_tree }
import ./screen_reader { shed_lines }
import ./valley

test "the screen shows the record, the beam in hand and the shed" {
  screen = screen_after("")
  expect screen.contains("record 1970–2026")
  expect screen.contains("Holt Barn tie beam at 1939–1989")
  expect screen.contains("▸ Holt Barn tie beam") and screen.contains("  Mill lintel")
}

test "the shed lists each beam by name, with its tool marks" {
  var player = player_in(1)

  // They were felled in 1771, 1821, 1782 and 1880, and on the right in 1986, 1927, 1902 and 1735.
  expect shed_lines(player.press(""), 4) == [
    "▸ Bridge pile         axe-hewn            Holt Barn tie beam  mill-sawn",
    "  Chapel rafter       pit-sawn            Inn mantel          mill-sawn",
    "  Crag Barn cruck     axe-hewn            Mill lintel         mill-sawn",
    "  Granary post        pit-sawn            Tithe Barn purlin   axe-hewn",
  ]
}

test "the beam slides by one year or ten" {
  expect screen_after(right + right + left).contains("bark 1990┘")
  expect screen_after(page_down + page_down + page_up).contains("bark 1999┘")
}

test "the beam stops at the ends of the record, and the chart follows it" {
  expect screen_after(page_down.repeat(9)).contains("bark 2026┘")
  expect screen_after(page_up.repeat(9)).contains("bark 1970┘")
  expect screen_after(left).contains("too little overlap")
}

test "each beam stays where it was left" {
  expect screen_after(right + down).contains("Mill lintel at 1930–1989")
  expect screen_after(right + down + each(up, down)).contains("Holt Barn tie beam at 1940–1990")
}

test "a small terminal asks for more room, and q still quits" {
  var player = Player.new(each((79, 24), (80, 23)))
  expect player.press("").contains("at least 80 by 24")
  _ = player.press("q")
  expect player.session.has_quit()
}

test "a wrong date is refused and counted, and the notice goes at the next move" {
  screen = screen_after(right + enter)
  expect screen.contains("✗ The rings don't match here") and screen.contains("1 mistake ")
  expect screen.contains("record 1970–2026")
  expect not screen_after(each("", right) + enter + each(right, down)).contains("✗")
}

test "too short an overlap is refused, and isn't counted" {
  screen = screen_after(left + enter)
  expect screen.contains("at least 20 rings") and screen.contains("0 mistakes")
}

test "a right date lengthens the record, and takes the beam out of play" {
  whole_mill = samples.beam(:mill, 2000, 1940)
  var player = player_with(Puzzle.of(living_tree(), [whole_mill, barn()]) else panic("it's fair"))
  expect player.press(down + page_down + right).contains("score  31  a strong match")

  screen = player.press(enter)
  expect screen.contains("✓ Mill lintel: felled in 2000. The record now reaches 1940.")
  expect screen.contains("record 1940–2026") and screen.contains("✓ Mill lintel         1940–2000")
  expect player.press(down).contains("Holt Barn tie beam at 1909–1959")
}

test "a beam with a ring missing is refused until that year is marked" {
  var player = Player.new()
  expect player.press(mill_zoomed).contains("▲ 1985")
  expect player.press(enter).contains("✗ Only part of it matches")

  marked = player.press("m")
  expect marked.contains("▲ 1985, no ring") and marked.contains("Mill lintel at 1940–2000")
  expect marked.contains("score  29  a strong match")
  expect player.press(enter).contains("The record now reaches 1940")
}

test "a mark in the wrong year is close, and marking another year moves it" {
  var player = Player.new()
  expect player.press(mill_zoomed + each(",", ".") + "m" + enter).contains("✗ Close, but not")
  expect player.app.game.dated == 0
  step = if player.app.lens == 16 { "." } else { "," }
  expect player.press(step + "m" + enter).contains("✓ Mill lintel")
}

// Random play hardly ever finds such a date.
test "a date that's strong but wrong, and has no mark, sends her to look for the clash" {
  expect refusal(:strong, none)
    == "Close, but not the true match. Zoom in, and look where the rings clash."
}

test "m again takes the mark away, and it does nothing unless she's zoomed in" {
  expect screen_after(mill_zoomed + each("mm", "zm")).contains("Mill lintel at 1941–2000")
}

test "the mark shows when she zooms out, and the lens comes back to it" {
  expect screen_after(mill_zoomed + ",,mz").contains("∅")
  expect screen_after(mill_zoomed + ",,m....zz").contains("▲ 1983, no ring")
}

test "the lens stops where a ring could still be missing" {
  expect screen_after(mill_zoomed + ".".repeat(30)).contains("▲ 1999")
  expect screen_after(mill_zoomed + ",".repeat(60)).contains("▲ 1941")
}

test "an invented valley can be won from the keyboard" {
  var player = player_in(each(2, 3))
  while not player.app.game.is_chain_dated() {
    screen = player.lay_next_beam()
    expect screen.contains("a strong match") and screen.contains("bark ")
    expect not player.press(enter).contains("✗")
  }

  screen = player.press("{player.app.game.puzzle.barn_year()}{enter}")
  expect screen.contains("didn't make one mistake") and not screen.contains("…")
}

test "the right beam at its true year can read no match, and she's told that zooming in may help" {
  var player = player_in(4)
  _ = player.lay_next_beam()
  _ = player.press(enter)

  // The second beam lacks a ring near its bark, and these keys take the mark off again.
  _ = player.lay_next_beam()
  screen = player.press("zmz" + enter)
  expect screen.contains("Mill lintel at 1887–1940          score  -6  no match")
  expect screen.contains("zoom in")
  expect player.press("?").contains(`"no match"`)
}

// The record reaches 1904, and the Crag Barn cruck's turn hasn't come.
fn player_with_inn_dated() -> Player {
  var player = player_in(23)
  _ = player.lay(:inn, 1982)
  expect player.press(enter).contains("record 1904–2026")
  player
}

test "nineteen rings and a mark are too little overlap, however well they score" {
  (mark, score) = each((1922, "16"), (1904, "-8"))
  var player = player_with_inn_dated()
  expect player.lay(:crag_barn, 1923, mark).contains("score  {score}  too little overlap to tell")
  expect player.mistakes_after_enter() == 0
  expect player.press("").contains("✗ A beam has to share at least 20 rings with the record.")
}

test "twenty rings are enough, whether the mark is on the record or off it" {
  var player = player_with_inn_dated()
  expect player.lay(:crag_barn, 1923, 1903).contains("score  -7  no match")
  expect player.mistakes_after_enter() == 1
  expect player.lay(:crag_barn, 1924, 1923).contains("score  -9  no match")
  expect player.mistakes_after_enter() == 2
}

test "a beam that lacks a ring partly matches a year early, and is dated once it's marked" {
  var player = player_in(4)
  _ = player.lay(:granary, 1989)
  expect player.mistakes_after_enter() == 0
  expect player.lay(:mill, 1939).contains("score   9  part of it matches")
  expect player.lay(:mill, 1940).contains("score  -6  no match")
  expect player.lay(:mill, 1940, 1930).contains("score  22  a strong match")
  expect player.press(enter).contains("✓ Mill lintel: felled in 1940.")
}

const only_put_down = "✗ That's only where it was put down. Slide it along the record first."

test "Enter is free where a beam was put down, even after a slide away and back" {
  var player = player_in(1)
  player.app.is_reading_help = true
  screen = player.press(enter.repeat(3))
  expect screen.contains("Bridge pile at 1891–1956") and screen.contains(" 0 mistakes")
  expect screen.contains(only_put_down)

  _ = player.press(right + left)
  expect player.mistakes_after_enter() == 0 and player.press("").contains(only_put_down)

  // Once it's marked, only the overlap matters.
  _ = player.lay(:bridge, 1956, 1950)
  expect player.mistakes_after_enter() == 0 and player.press("").contains("at least 20 rings")
  _ = player.lay(:bridge, 1956, 1930)
  expect player.mistakes_after_enter() == 1
}

test "a second Enter after a right date is free" {
  var player = player_in(1)
  _ = player.lay(:holt_barn, 1986)
  screen = player.press(enter + enter)
  expect screen.contains("0 mistakes  record 1893–2026")
  expect screen.contains("Bridge pile at 1847–1912") and screen.contains(only_put_down)
}

test "a wrong date costs one mistake, and another year, mark or beam is another date" {
  var player = player_in(1)
  expect player.lay(:bridge, 1957).contains("score -11")
  for _ in 0..3 {
    expect player.mistakes_after_enter() == 1
    expect player.press("").contains("✗ The rings don't match here")
  }

  _ = player.lay(:bridge, 1958)
  expect player.mistakes_after_enter() == 2
  _ = player.lay(:bridge, 1957)
  expect player.mistakes_after_enter() == 2
  _ = player.lay(:bridge, 1957, 1950)
  expect player.mistakes_after_enter() == 3
  _ = player.lay(:chapel, 1957)
  expect player.mistakes_after_enter() == 4
}

test "a wrong date stays paid for as the record grows, and one that was free doesn't" {
  var player = player_in(1)
  expect player.mistakes_after_enter() == 0
  _ = player.lay(:bridge, 1957)
  expect player.mistakes_after_enter() == 1
  _ = player.lay(:holt_barn, 1986)
  expect player.press(enter).contains("record 1893–2026")

  _ = player.lay(:bridge, 1957)
  expect player.mistakes_after_enter() == 1
  _ = player.lay(:bridge, 1956)
  expect player.mistakes_after_enter() == 2
}

type Move = listened_for(u8) | resize(u8, u8) | submit

test "whatever she presses, the beam stays on the record and the record stays true" (
  moves: List<Move>,
) {
  run_as_written()
  var player = Player.new()
  _ = player.press(each("", mill_zoomed, mill_zoomed + "m" + enter, both_dated))
  for move in moves.first_items(40) {
    match move {
      :listened_for(choice) => {
        events = player.session.active_events()
        player.session.send_event(events[choice % events.size])
      }
      :resize(columns, rows) => player.session.resize((70 + columns % 100, 20 + rows % 40))
      :submit => player.session.send_keys(enter)
    }

    _ = player.press("")
    app = player.app
    if player.session.has_quit() or app.valley_number != 1 { return }
    record = app.game.record()
    expect record.widths == samples.widths(2026, record.first_year())
    expect record.allows(app.beam().rings, app.position())
  }
}

test "the score stays just under the chart, however tall the terminal is" {
  // Both sets of bars are the same height, so 24 rows leave one over.
  (size, spare_rows) = each(((80, 24), 1), ((80, 25), 0), ((130, 60), 0))
  var player = Player.new(size)
  screen = player.press("z")
  lines = screen.lines()
  lens_row = lines.find_where(line => line.contains("▲")) else panic("there's no lens")
  expect lines[lens_row + spare_rows + 1].contains("score")
  expect screen.contains("Mill lintel") and screen.contains("q quit") and not screen.contains("…")
}

test "the longest title, score line and keys all fit" {
  var player = player_with(valley.puzzle_for(1, :master), 99_999)
  for _ in 0..10 { _ = player.press(right + enter) }
  _ = player.lay(:holt_barn, 1955)
  screen = player.press(each("s", "sz"))
  expect screen.contains("master valley 99999") and screen.contains("10 mistakes  record 1937–2026")
  expect screen.contains("s ask  5 opinions") and screen.contains("q quit")
  expect not screen.contains("…")
}

test "the title is whole, however long the valley's number is" {
  puzzle = valley.puzzle_for(1, each(:ordinary, :master))
  powers = List.filled_by(19, digits => 10.pow(digits))
  for number in powers + [-10_000_515_278_465, Int.min_value(), Int.max_value()] {
    var player = player_with(puzzle, number)
    title = player.press("").lines()[0]
    expect title.contains("valley {number} ") and title.ends_with("0 mistakes  record 1937–2026")
    if 0 < number < 1_000_000_000_000 { expect title.starts_with("Dating Old Timbers  ") }
  }
}
