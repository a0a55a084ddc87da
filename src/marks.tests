// Zooming in, moving the lens and marking a missing ring.
import ./player {
  Player, down, enter, left, mill_zoomed, page_down, page_up, player_in, right, screen_after, up,
}
import ./screen_reader { score_line }

test "a beam with a ring missing is refused until that year is marked" {
  var player = Player.new()
  expect player.press(mill_zoomed).contains("▲ 1985")
  expect player.press(enter).contains("✗ Only part of it matches")

  marked = player.press("m")
  expect marked.contains("▲ 1985, no ring") and marked.contains("Mill lintel at 1940–2000")
  expect marked.contains("score  29  a strong match")
  expect player.press(enter).contains("The record now reaches 1940")
}

test "a beam that lacks a ring partly matches a year early, and is dated once it's marked" {
  var player = player_in(4)
  _ = player.lay(:granary, 1989)
  expect player.mistakes_after_enter() == 0
  expect player.lay(:mill, 1939).contains("score   9  part of it matches")
  expect player.lay(:mill, 1940).contains("score  -6  no match")
  expect player.lay(:mill, 1940, 1930).contains("score  22  a strong match")
  expect player.press(enter).contains("✓ Mill lintel: felled in 1940.")
}

test "a mark in the wrong year is close, and marking another year moves it" {
  var player = Player.new()
  expect player.press(mill_zoomed + each(",", ".") + "m" + enter).contains("✗ Close, but not")
  expect player.app.game.dated == 0
  step = if player.app.lens == 16 { "." } else { "," }
  expect player.press(step + "m" + enter).contains("✓ Mill lintel")
}

test "m again takes the mark away, and it does nothing unless she's zoomed in" {
  expect screen_after(mill_zoomed + each("mm", "zm")).contains("Mill lintel at 1941–2000")
}

test "the mark shows when she zooms out, and the lens comes back to it" {
  expect screen_after(mill_zoomed + ",,mz").contains("∅")
  expect screen_after(mill_zoomed + ",,m....zz").contains("▲ 1983, no ring")
}

test "the lens stops where a ring could still be missing" {
  expect screen_after(mill_zoomed + ".".repeat(30)).contains("▲ 1999")
  expect screen_after(mill_zoomed + ",".repeat(60)).contains("▲ 1941")
}

test "the mark and the lens slide with the beam, to either end of the record" {
  var player = player_in(1)
  _ = player.lay(:holt_barn, 2020, 2010)
  newest = player.press("z" + page_down)
  expect newest.contains("at 1932–2026") and newest.contains("▲ 2016, no ring")
  expect score_line(newest).ends_with("∅ 2016") and player.press(right) == newest

  oldest = player.press(page_up.repeat(9))
  expect oldest.contains("▲ 1927, no ring")
  expect score_line(oldest)
    == "Holt Barn tie beam at 1843–1937   score   0  too little overlap to tell  ∅ 1927"
}

// A mark can be out of sight on the chart, so the words below it name its year.
test "the master's score line names a mark that's off the record, and follows it" {
  var player = player_in(1, :master)
  line = score_line(player.lay(:holt_barn, 1986, 1915))
  expect line.contains("judge it by eye") and line.ends_with("∅ 1915")
  expect score_line(player.press(right)).ends_with("∅ 1916")
  expect not score_line(player.press(down)).contains("∅")
  expect score_line(player.press(up + left)).ends_with("∅ 1915")
  expect player.mistakes_after_enter() == 1 and player.press("").contains("✗ That isn't its date.")

  expect score_line(player.press("z")).ends_with("∅ 1915")
  expect not score_line(player.press("m")).contains("∅")
  expect player.press(enter).contains("✓ Holt Barn tie beam: felled in 1986.")
}

test "a marked date that's strong but wrong is refused with the mark's year" {
  var player = player_in(1)
  line = score_line(player.lay(:holt_barn, 1986, 1893))
  expect line.contains("score  45  a strong match") and line.ends_with("∅ 1893")
  expect player.mistakes_after_enter() == 1
  expect player.press("")
    .contains("✗ Close, but not the true match. Zoom in, and check the mark at 1893.")

  expect score_line(player.press("zm")).ends_with("score  46  a strong match")
  expect player.press(enter).contains("✓ Holt Barn tie beam: felled in 1986.")
}

test "the longest score line has room for the mark" {
  var player = player_in(1)
  expect score_line(player.lay(:holt_barn, 1956, 1946))
    == "Holt Barn tie beam at 1862–1956   score -10  too little overlap to tell  ∅ 1946"
  expect player.mistakes_after_enter() == 0
  expect player.press("").contains("✗ A beam has to share at least 20 rings with the record.")
}
