// q asks first if there's work to lose. main.tests has what then happens to the terminal.
import ./player { Player, both_dated, enter, mill_zoomed, right }

test "q asks first once a beam is dated" {
  var player = Player.new()
  expect player.press(mill_zoomed + "m" + enter + "q").contains("won't be saved")
  expect player.press(right + "n").contains("bark 1959") and not player.session.has_quit()
  _ = player.press("qy")
  expect player.session.has_quit()
}

test "q doesn't ask after a win" {
  var player = Player.new()
  _ = player.press(both_dated + "1965" + enter + "q")
  expect player.session.has_quit()
}
