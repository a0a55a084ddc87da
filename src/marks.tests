// A mark can be out of sight on the chart, so the words below it name its year.
import ./player { down, enter, left, player_in, right, up }
import ./screen_reader { score_line }

test "the master's score line names a mark that's off the record, and follows it" {
  var player = player_in(1, :master)
  line = score_line(player.lay(:holt_barn, 1986, 1915))
  expect line.contains("judge it by eye") and line.ends_with("∅ 1915")
  expect score_line(player.press(right)).ends_with("∅ 1916")
  expect not score_line(player.press(down)).contains("∅")
  expect score_line(player.press(up + left)).ends_with("∅ 1915")
  expect player.mistakes_after_enter() == 1 and player.press("").contains("✗ That isn't its date.")

  expect score_line(player.press("z")).ends_with("∅ 1915")
  expect not score_line(player.press("m")).contains("∅")
  expect player.press(enter).contains("✓ Holt Barn tie beam: felled in 1986.")
}

test "a marked date that's strong but wrong is refused with the mark's year" {
  var player = player_in(1)
  line = score_line(player.lay(:holt_barn, 1986, 1893))
  expect line.contains("score  45  a strong match") and line.ends_with("∅ 1893")
  expect player.mistakes_after_enter() == 1
  expect player.press("")
    .contains("✗ Close, but not the true match. Zoom in, and check the mark at 1893.")

  expect score_line(player.press("zm")).ends_with("score  46  a strong match")
  expect player.press(enter).contains("✓ Holt Barn tie beam: felled in 1986.")
}

test "the longest score line has room for the mark" {
  var player = player_in(1)
  expect score_line(player.lay(:holt_barn, 1956, 1946))
    == "Holt Barn tie beam at 1862–1956   score -10  too little overlap to tell  ∅ 1946"
  expect player.mistakes_after_enter() == 0
  expect player.press("").contains("✗ A beam has to share at least 20 rings with the record.")
}
