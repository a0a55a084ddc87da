// Pressing Enter: which dates are accepted, and what she's told about the rest. mistakes.tests has
// what they cost.
import ./player { Player, down, enter, page_down, player_in, player_with, right, screen_after }
import ./puzzle { Puzzle }
import ./samples { barn, living_tree }
import ./screen_reader { score_line }

test "a right date lengthens the record, and takes the beam out of play" {
  whole_mill = samples.beam(:mill, 2000, 1940)
  var player = player_with(Puzzle.of(living_tree(), [whole_mill, barn()]) else panic("it's fair"))
  expect player.press(down + page_down + right).contains("score  31  a strong match")

  screen = player.press(enter)
  expect screen.contains("✓ Mill lintel: felled in 2000. The record now reaches 1940.")
  expect screen.contains("record 1940–2026") and screen.contains("✓ Mill lintel         1940–2000")
  expect player.press(down).contains("Holt Barn tie beam at 1909–1959")
}

test "README.md's example dates valley 1's first two beams" {
  var player = player_in(1)
  expect score_line(player.press(down.repeat(4) + page_down.repeat(3)))
    == "Holt Barn tie beam at 1893–1986   score  46  a strong match"
  expect player.press(enter)
    .contains("✓ Holt Barn tie beam: felled in 1986. The record now reaches 1893.")

  expect score_line(player.press(down.repeat(4) + page_down + right.repeat(5)))
    == "Inn mantel at 1863–1927           score  13  part of it matches"
  expect player.press("z" + ",".repeat(6)).contains("▲ 1904")
  expect score_line(player.press("m"))
    == "Inn mantel at 1862–1927           score  29  a strong match  ∅ 1904"
  expect player.press(enter).contains("✓ Inn mantel: felled in 1927. The record now reaches 1862.")
}

test "an invented valley can be won from the keyboard" {
  var player = player_in(each(2, 3))
  while not player.app.game.is_chain_dated() {
    screen = player.lay_next_beam()
    expect screen.contains("a strong match") and screen.contains("bark ")
    expect not player.press(enter).contains("✗")
  }

  screen = player.press("{player.app.game.puzzle.barn_year()}{enter}")
  expect screen.contains("didn't make one mistake") and not screen.contains("…")
}

test "a wrong date is refused and counted, and the notice goes at the next move" {
  screen = screen_after(right + enter)
  expect screen.contains("✗ The rings don't match here") and screen.contains("1 mistake ")
  expect screen.contains("record 1970–2026")
  expect not screen_after(each("", right) + enter + each(right, down)).contains("✗")
}

test "the right beam at its true year can read no match, and she's told that zooming in may help" {
  var player = player_in(4)
  _ = player.lay_next_beam()
  _ = player.press(enter)

  // The second beam lacks a ring near its bark, and these keys take the mark off again.
  _ = player.lay_next_beam()
  screen = player.press("zmz" + enter)
  expect screen.contains("Mill lintel at 1887–1940          score  -6  no match")
  expect screen.contains("zoom in")
  expect player.press("?").contains(`"no match"`)
}

// Tries to date the beam in hand, and returns the refusal in lower case.
fn Player.advice(edit self) -> Text {
  screen = @press(enter)
  refusal = screen.lines().first_where(line => line.starts_with("✗")) else panic("it was accepted")
  expect not refusal.contains("…")
  refusal.lower_ascii()
}

// At the true year, no slide and no other beam can help, and a mark can only be changed zoomed in.
test "if only the mark is wrong, the refusal tells her to zoom in, whatever the score" (
  number: Int,
  choice: u8,
) {
  set_time_limit(120s)
  run_as_written()
  var player = player_in(number)
  for beam in copy player.app.game.puzzle.beams {
    while player.app.held != player.app.game.dated { player.app.pick(1) }
    player.app.slide(beam.truth.bark_year - player.app.position().bark_year)
    if beam.truth.mark is not none { expect player.advice().contains("zoom in") }

    mark = 1 + choice % (beam.rings.size - 1)
    player.mark(beam.truth.bark_year - mark)
    if beam.truth.mark != mark { expect player.advice().contains("zoom in") }
    player.app.play_next_beam()
  }
}
