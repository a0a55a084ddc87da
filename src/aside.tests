// Setting beams aside, played from the keyboard.
import extra/tui { Run }
import ./player { Player, down, enter, player_in, up }
import ./puzzle { Level, Source }
import ./screen_reader { trimmed_lines }

// The names that have a - before them in the shed, in order.
fn names_aside(screen: Str) -> List<Text> {
  Source.all.filter(source => screen.contains("- {source.title}")).map(source => "{source.title}")
}

// Returns the run of text in one style that shows this beam's entry in the shed.
fn Player.shed_entry(edit self, start: Str) -> Run {
  runs = @frame_after("").runs().flat_map(row => row)
  copy (runs.first_where(run => run.text.contains(start)) else panic("the shed has no {start}"))
}

test "x sets the beam aside and picks up the next, and the arrows then pass over it" {
  var player = player_in(1)
  expect player.press("").lines().last()
    == "←→ slide  PgUp PgDn by ten  ↑↓ beam  x aside  z zoom  Enter date  ? help  q quit"

  screen = player.press("x")
  lines = trimmed_lines(screen)
  score_row = lines.find_where(line => line.contains("score")) else panic("there's no score")
  expect lines[score_row].starts_with("Chapel rafter at") and screen.contains("bark 1956┘")
  expect lines[score_row + 1] == "The Bridge pile is set aside."
  expect lines[score_row + 3..score_row + 5] == [
    "- Bridge pile         axe-hewn            Holt Barn tie beam  mill-sawn",
    "▸ Chapel rafter       pit-sawn            Inn mantel          mill-sawn",
  ]
  expect player.shed_entry("- Bridge pile         axe-hewn").style.dim
  expect not player.shed_entry("  Holt Barn tie beam").style.dim

  expect player.press(up).contains("▸ Tithe Barn purlin")
  back = player.press(down)
  expect back.contains("▸ Chapel rafter") and back.contains(" 0 mistakes")
  expect not back.contains("is set aside")
}

test "they all come back when the record grows" {
  var player = player_in(1)
  screen = player.press("xxxx")
  expect names_aside(screen) == ["Bridge pile", "Chapel rafter", "Crag Barn cruck", "Granary post"]
  expect screen.contains("▸ Holt Barn tie beam")
  for name in ["Inn mantel", "Mill lintel", "Tithe Barn purlin", "Holt Barn tie beam"] {
    expect player.press(down).contains("▸ {name}")
  }

  _ = player.lay(:holt_barn, 1986)
  dated = player.press(enter)
  expect dated.contains("record 1893–2026") and names_aside(dated).is_empty()
  expect dated.contains("Bridge pile at 1847–1912")
  expect player.press(down.repeat(3)).contains("▸ Granary post")
  expect player.press("x").contains("▸ Inn mantel")
}

test "x works zoomed in, zooms out, and finds the next beam where it was left" {
  var player = player_in(1)
  _ = player.lay(:bridge, 1960)
  expect player.press(up + "z").contains("▲")
  screen = player.press("x")
  expect names_aside(screen) == ["Tithe Barn purlin"] and screen.contains("▸ Bridge pile")
  expect screen.contains("bark 1960┘") and not screen.contains("▲")
}

test "a wrong date stays paid for while its beam is set aside" {
  var player = player_in(1)
  _ = player.lay(:mill, 1960)
  expect player.mistakes_after_enter() == 1
  expect names_aside(player.press("x")) == ["Mill lintel"]
  _ = player.lay(:holt_barn, 1986)
  expect player.press(enter).contains("record 1893–2026")
  _ = player.lay(:mill, 1960)
  expect player.mistakes_after_enter() == 1
}

test "x spends no opinion and hides none, and sets a stray aside like any beam" {
  var player = player_in(1, :master)
  _ = player.lay(:crag_barn, 1960)
  asked = player.press("s")
  expect asked.contains("score -10") and asked.contains("4 opinions")
  back = player.press(up + "x")
  expect back.contains("▸ Crag Barn cruck") and back.contains("bark 1960┘")
  expect back.contains("score -10")

  screen = player.press(down + "x")
  expect screen.contains("The Forge joist is set aside.") and screen.contains("▸ Granary post")
  expect screen.contains("4 opinions") and screen.contains(" 0 mistakes")
  expect player.shed_entry("- Forge joist         axe-hewn").style
    == player.shed_entry("- Chapel rafter       axe-hewn").style
}

test "the last beam can be dated with the strays set aside, and x does nothing on the last screen" {
  var player = player_in(1, :master)
  _ = player.date_valley_1(count: 7)
  screen = player.press("xx")
  expect names_aside(screen) == ["Forge joist", "Granary post"]
  expect screen.contains("▸ Tithe Barn purlin")
  expect player.press(down).contains("▸ Tithe Barn purlin")

  _ = player.lay(:tithe_barn, 1735)
  last = player.press(enter)
  expect last.contains("The Forge joist and the Granary post grew in another valley.")
  expect last.contains("The valley's own beams are all dated.") and player.press("x") == last
  won = player.press("1735" + enter)
  expect won.contains("The oldest barn was built in 1735.") and player.press("x") == won
}

test "x does nothing on the rules page" {
  var player = player_in(1)
  player.app.is_reading_help = true
  expect player.press("") == player.press("x")
  screen = player.press(enter)
  expect screen.contains("▸ Bridge pile") and names_aside(screen).is_empty()
  for _ in 0..8 { player.app.play_next_beam() }
  expect player.press("").contains("Every beam is dated.")
}

test "x does nothing while she's asked whether to quit" {
  var player = player_in(1)
  player.app.play_next_beam()
  before = player.press("")
  expect player.press("qx").contains("won't be saved")
  expect player.press("n") == before
}

const all_come_back = "That was the last beam left, so they all come back."

test "x on the last beam left brings them all back as they lay, so she isn't stuck" {
  (level, count) = each((Level.ordinary, 8), (Level.master, 10))
  var player = player_in(1, level)
  _ = player.lay(:holt_barn, 1986, 1961)
  before = player.press("s")

  // The first of these is the only one that can be dated.
  one_left = player.press("x".repeat(count - 1))
  expect names_aside(one_left).size == count - 1 and one_left.contains("▸ Granary post")
  expect player.press(each(up, down)).contains("▸ Granary post")

  screen = player.press("x")
  expect screen.contains(all_come_back) and screen.contains("▸ Holt Barn tie beam")
  expect player.press(down + up) == before
  _ = player.lay(:holt_barn, 1986)
  expect player.press(enter).contains("0 mistakes  record 1893–2026")
}

test "the only undated beam stays in hand" {
  var player = player_in(1)
  for _ in 0..7 { player.app.play_next_beam() }
  screen = player.press("x")
  expect screen.contains(all_come_back) and screen.contains("▸ Tithe Barn purlin")
  expect names_aside(screen).is_empty()
}
