// q asks first if there's work to lose. main.tests has what then happens to the terminal.
import ./player { Player, both_dated, enter, escape, mill_zoomed, player_in, right }

test "q asks first once a beam is dated" {
  var player = Player.new()
  expect player.press(mill_zoomed + "m" + enter + "q").contains("won't be saved")
  expect player.press(right + "n").contains("bark 1959") and not player.session.has_quit()
  _ = player.press("qy")
  expect player.session.has_quit()
}

test "q doesn't ask after a win" {
  var player = Player.new()
  _ = player.press(both_dated + "1965" + enter + "q")
  expect player.session.has_quit()
}

test "the question ignores Enter, and is asked on the rules page too" {
  var player = player_in(1)
  _ = player.date_valley_1(count: 1)
  before = player.press(right)
  asked = player.press("q")
  expect asked.contains("Leave the valley?") and player.press(enter) == asked
  expect player.press(escape) == before
  expect before.contains("Bridge pile at 1848–1913") and before.contains(" 0 mistakes")

  rules = player.press("?")
  expect player.press("q").contains("Leave the valley?")
  expect player.press("n") == rules and not player.session.has_quit()
  _ = player.press("qy")
  expect player.session.has_quit()
}
