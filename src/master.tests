// The master level, played from the keyboard.
import ./player { Player, enter, player_in }

const valley_1_dates: List<(Int, Int?)> = [
  (1986, none),
  (1927, 1904),
  (1902, none),
  (1880, none),
  (1821, 1811),
  (1782, 1771),
  (1771, none),
  (1735, none),
]

// Dates the rest of valley 1's own beams, and returns the last screen.
fn Player.date_valley_1(edit self) -> Text {
  for (bark_year, mark) in valley_1_dates[@app.game.dated..] {
    screen = @lay(@app.game.puzzle.beams[@app.game.dated].source, bark_year, mark)
    expect not screen.contains("another valley")
    expect not @press(enter).contains("✗")
  }

  @press("")
}

test "the shed lists the strays among the other beams, by name" {
  var player = player_in(1, :master)
  lines = player.press("").lines().map(line => "{line.trim_end()}")
  top = lines.find_where(line => line.starts_with("▸")) else panic("no beam is in hand")

  // The strays are the Forge joist and the Granary post.
  expect lines[top..top + 5] == [
    "▸ Bridge pile         mill-sawn           Holt Barn tie beam  mill-sawn",
    "  Chapel rafter       axe-hewn            Inn mantel          pit-sawn",
    "  Crag Barn cruck     axe-hewn            Mill lintel         pit-sawn",
    "  Forge joist         axe-hewn            School sill         mill-sawn",
    "  Granary post        pit-sawn            Tithe Barn purlin   axe-hewn",
  ]
}

test "a stray is refused and charged like any beam, even at its date in its own valley" {
  var player = player_in(1, :master)
  _ = player.lay(:granary, 1956)
  expect player.mistakes_after_enter() == 0 and player.press("").contains("only where it was put")
  _ = player.lay(:granary, 1955)
  expect player.mistakes_after_enter() == 0 and player.press("").contains("at least 20 rings")
  _ = player.lay(:granary, 1960)
  expect player.mistakes_after_enter() == 1 and player.mistakes_after_enter() == 1

  for _ in 0..3 { player.app.play_next_beam() }
  _ = player.lay(:granary, 1876)
  expect player.app.position() == player.app.beam().truth
  expect player.mistakes_after_enter() == 2 and player.app.game.dated == 3
}

test "master valley 1 is won by ordinary valley 1's dates, and the last screen names the strays" {
  var player = player_in(1, :master)
  _ = player.lay(:forge, 1960)
  expect player.mistakes_after_enter() == 1

  strays = "The Forge joist and the Granary post grew in another valley."
  asked = player.date_valley_1()
  expect asked.contains(strays) and asked.contains("In what year was the oldest barn built?")
  expect player.press("1772" + enter).contains("✗ Not 1772")

  won = player.press("1735" + enter)
  expect won.contains(strays) and won.contains("The oldest barn was built in 1735.")
}

test "an ordinary valley's last screen has no strays" {
  var player = player_in(1)
  expect not player.date_valley_1().contains("another valley")
}
