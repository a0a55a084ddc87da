// The master level, played from the keyboard: strays, judging by eye and second opinions.
import ./player { Player, down, enter, player_in, up }
import ./screen_reader { read_chart, years_lined_up }

test "a stray is refused and charged like any beam, even at its date in its own valley" {
  var player = player_in(1, :master)
  _ = player.lay(:granary, 1956)
  expect player.mistakes_after_enter() == 0 and player.press("").contains("only where it was put")
  _ = player.lay(:granary, 1955)
  expect player.mistakes_after_enter() == 0 and player.press("").contains("at least 20 rings")
  _ = player.lay(:granary, 1960)
  expect player.mistakes_after_enter() == 1 and player.mistakes_after_enter() == 1

  for _ in 0..3 { player.app.play_next_beam() }
  _ = player.lay(:granary, 1876)
  expect player.app.position() == player.app.beam().truth
  expect player.mistakes_after_enter() == 2 and player.app.game.dated == 3
}

const hidden = "score   ?  judge it by eye"
const not_its_date = "✗ That isn't its date."

// Whether the zoom has any = or ✗.
fn Player.zoom_shows_fit(edit self) -> Bool {
  chart = read_chart(@press("z"), is_zoomed: true)
  _ = @press("z")
  chart.years.any(drawn => drawn.between.contains("=") or drawn.between.contains("✗"))
}

test "the true date has to be judged by eye, by its narrow rings and its widths" {
  var player = player_in(1, :master)
  screen = player.lay(:holt_barn, 1986)
  expect screen.contains("master valley 1 ") and screen.contains("0 mistakes  record 1937–2026")
  expect screen.contains(hidden) and screen.contains("5 opinions") and not player.zoom_shows_fit()
  expect years_lined_up(screen).size == 9

  zoomed = read_chart(player.press("z"), is_zoomed: true)
  expect zoomed.years.all(drawn => drawn.between.words().count() == 2)
  dated = player.press(enter)
  expect dated.contains("record 1893–2026") and dated.contains("5 opinions")
}

test "with too little overlap the score is hidden, and s spends and reveals nothing" {
  (bark_year, mark) = each((1955, none), (1956, some(1950)))
  var player = player_in(1, :master)
  too_little = "score   ?  too little overlap to tell"
  expect player.lay(:holt_barn, bark_year, mark).contains(too_little)

  screen = player.press("s")
  expect screen.contains("✗ A beam has to share at least 20 rings with the record.")
  expect screen.contains(too_little)
    and screen.contains("5 opinions")
    and not player.zoom_shows_fit()
}

test "every wrong date gets the same refusal, however close it is" {
  var ordinary = player_in(1), player = player_in(1, :master)
  tries: List<(Int, Int?, Str)> = [
    (1985, none, "no match"),
    (1986, 1961, "part of it matches"),
    (1986, 1953, "a strong match"),
  ]
  for (bark_year, mark, words) in tries {
    expect ordinary.lay(:holt_barn, bark_year, mark).contains(words)
    _ = player.lay(:holt_barn, bark_year, mark)
    screen = player.press(enter)
    expect screen.contains(not_its_date) and screen.contains(hidden)
  }

  expect player.press("").contains("3 mistakes")
  _ = player.lay(:holt_barn, 1985)
  expect player.mistakes_after_enter() == 3
}

// Presses s, and expects this on the score line, this many opinions left and no refusal.
fn Player.expect_opinion(edit self, score: Str, left: Str) {
  screen = @press("s")
  expect screen.contains("score {score}") and screen.contains(left) and not screen.contains("✗")
  expect @zoom_shows_fit()
}

test "an opinion shows one date's score, words and clashes, whenever the beam is back there" {
  var player = player_in(1, :master)
  _ = player.lay(:holt_barn, 1985)
  for _ in 0..2 { player.expect_opinion("-35  no match", "4 opinions") }
  expect player.lay(:holt_barn, 1986).contains(hidden)
  player.expect_opinion(" 46  a strong match", "3 opinions")
  expect player.lay(:holt_barn, 1986, 1961).contains(hidden) and not player.zoom_shows_fit()
  expect player.lay(:holt_barn, 1985).contains("score -35  no match")
  expect player.press(down).contains(hidden)

  screen = player.press(up)
  expect screen.contains("score -35  no match")
  expect screen.contains("3 opinions") and screen.contains("0 mistakes")
  expect player.lay(:inn, 1985).contains(hidden)
}

test "where a beam was put down Enter is free, but an opinion isn't" {
  var player = player_in(1, :master)
  _ = player.lay(:holt_barn, 1956)
  expect player.mistakes_after_enter() == 0
  expect player.press("")
    .contains("✗ That's only where it was put down. Slide it along the record first.")
  player.expect_opinion("-14  no match", "4 opinions")
}

test "an opinion doesn't change the refusal" {
  var player = player_in(1, :master)
  _ = player.lay(:holt_barn, 1986, 1953)
  screen = player.press("s" + enter)
  expect screen.contains("a strong match") and screen.contains(not_its_date)
}

test "opinions lapse when the record grows, and run out after five" {
  var player = player_in(1, :master)
  _ = player.lay(:crag_barn, 1960)
  player.expect_opinion("-10", "4 opinions")
  _ = player.lay(:holt_barn, 1986)
  expect player.press(enter).contains("4 opinions")
  expect player.lay(:crag_barn, 1960).contains(hidden)
  player.expect_opinion("-24", "3 opinions")
  for (year, left) in [(1961, "2 opinions"), (1962, "1 opinion"), (1963, "0 opinions")] {
    _ = player.lay(:crag_barn, year)
    expect player.press("s").lines().any(line => line.ends_with(left))
  }

  _ = player.lay(:crag_barn, 1964)
  screen = player.press("s")
  expect screen.contains("✗ No second opinions are left.") and screen.contains(hidden)
  expect player.lay(:crag_barn, 1960).contains("score -24")
  player.expect_opinion("-24", "0 opinions")

  // Too little overlap is still the reason that she's given, and she can still win.
  _ = player.lay(:crag_barn, 1900)
  expect player.press("s").contains("at least 20 rings")
  _ = player.date_valley_1()
  won = player.press("1735" + enter)
  expect won.contains("You asked for 5 second opinions.") and won.contains("0 mistakes")
}

test "ordinary play has no opinions, and s does nothing" {
  var player = player_in(each(1..=4))
  screen = player.press(enter)
  expect player.press("s") == screen
    and not screen.contains("opinion")
    and not screen.contains("score   ?")
  player.app.play_to_the_end()
  expect not player.press("").contains("opinion")
}
