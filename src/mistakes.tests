// Which wrong dates cost a mistake, and which are free.
import ./player { Player, enter, left, player_in, right, screen_after }

test "too short an overlap is refused, and isn't counted" {
  screen = screen_after(left + enter)
  expect screen.contains("at least 20 rings") and screen.contains("0 mistakes")
}

// The record reaches 1904, and the Crag Barn cruck's turn hasn't come.
fn player_with_inn_dated() -> Player {
  var player = player_in(23)
  _ = player.lay(:inn, 1982)
  expect player.press(enter).contains("record 1904–2026")
  player
}

test "nineteen rings and a mark are too little overlap, however well they score" {
  (mark, score) = each((1922, "16"), (1904, "-8"))
  var player = player_with_inn_dated()
  expect player.lay(:crag_barn, 1923, mark).contains("score  {score}  too little overlap to tell")
  expect player.mistakes_after_enter() == 0
  expect player.press("").contains("✗ A beam has to share at least 20 rings with the record.")
}

test "twenty rings are enough, whether the mark is on the record or off it" {
  var player = player_with_inn_dated()
  expect player.lay(:crag_barn, 1923, 1903).contains("score  -7  no match")
  expect player.mistakes_after_enter() == 1
  expect player.lay(:crag_barn, 1924, 1923).contains("score  -9  no match")
  expect player.mistakes_after_enter() == 2
}

const only_put_down = "✗ That's only where it was put down. Slide it along the record first."

test "Enter is free where a beam was put down, even after a slide away and back" {
  var player = player_in(1)
  player.app.is_reading_help = true
  screen = player.press(enter.repeat(3))
  expect screen.contains("Bridge pile at 1891–1956") and screen.contains(" 0 mistakes")
  expect screen.contains(only_put_down)

  _ = player.press(right + left)
  expect player.mistakes_after_enter() == 0 and player.press("").contains(only_put_down)

  // Once it's marked, only the overlap matters.
  _ = player.lay(:bridge, 1956, 1950)
  expect player.mistakes_after_enter() == 0 and player.press("").contains("at least 20 rings")
  _ = player.lay(:bridge, 1956, 1930)
  expect player.mistakes_after_enter() == 1
}

test "a second Enter after a right date is free" {
  var player = player_in(1)
  _ = player.lay(:holt_barn, 1986)
  screen = player.press(enter + enter)
  expect screen.contains("0 mistakes  record 1893–2026")
  expect screen.contains("Bridge pile at 1847–1912") and screen.contains(only_put_down)
}

test "a wrong date costs one mistake, and another year, mark or beam is another date" {
  var player = player_in(1)
  expect player.lay(:bridge, 1957).contains("score -11")
  for _ in 0..3 {
    expect player.mistakes_after_enter() == 1
    expect player.press("").contains("✗ The rings don't match here")
  }

  _ = player.lay(:bridge, 1958)
  expect player.mistakes_after_enter() == 2
  _ = player.lay(:bridge, 1957)
  expect player.mistakes_after_enter() == 2
  _ = player.lay(:bridge, 1957, 1950)
  expect player.mistakes_after_enter() == 3
  _ = player.lay(:chapel, 1957)
  expect player.mistakes_after_enter() == 4
}

test "a wrong date stays paid for as the record grows, and one that was free doesn't" {
  var player = player_in(1)
  expect player.mistakes_after_enter() == 0
  _ = player.lay(:bridge, 1957)
  expect player.mistakes_after_enter() == 1
  _ = player.lay(:holt_barn, 1986)
  expect player.press(enter).contains("record 1893–2026")

  _ = player.lay(:bridge, 1957)
  expect player.mistakes_after_enter() == 1
  _ = player.lay(:bridge, 1956)
  expect player.mistakes_after_enter() == 2
}
