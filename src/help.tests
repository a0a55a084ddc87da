// What the rules pages tell her, beside what then happens in the game.
import ./player { Player, down, enter, escape, player_in, right }
import ./rings { Position }
import ./screen_reader { squeezed, years_lined_up }

// Opens the rules, checks that they fit and closes them again by typing `keys`. Returns their words
// on one line.
fn Player.read_rules(edit self, keys: Str = "?") -> Text {
  page = @press("?")
  expect not page.contains("…") and page.lines().last() == "Enter to the shed  q quit"
  _ = @press(keys)
  squeezed(page)
}

test "each level has its own rules page, and the ordinary one mentions the master level" {
  (level, topics) = each(
    (Level.ordinary, ["The true match has the top score", "--master", "press l after a win."]),
    (Level.master, ["5 second opinions", "a year too late", "Date the other eight to finish."]),
  )
  var player = player_in(1, level)
  rules = player.read_rules()
  expect topics.all(topic => rules.contains(topic))
}

test "s does nothing on the rules page" {
  var player = player_in(1, each(:ordinary, :master))
  expect player.press("?") == player.press("s") and player.app.game.opinions.is_empty()
}

test "Enter, ? and Esc each close the rules, and date nothing" {
  var player = Player.new()
  _ = player.press(right)
  rules = player.read_rules(each(enter, "?", escape))
  expect rules.contains("20 shared rings") and rules.contains("further into the past.")
  screen = player.press("")
  expect screen.contains("bark 1990") and screen.contains("0 mistakes")
}

test "keys make no move on the rules page, and the screen then comes back as it was" {
  var player = player_in(1, :master)
  _ = player.lay(:holt_barn, 1985)
  before = player.press("s" + enter + "z,,")
  expect before.contains("▲ 1959") and before.contains("score -35 ")
  expect before.contains("✗ That isn't its date.")
  expect before.contains(" 1 mistake ") and before.contains("4 opinions")

  _ = player.press("?" + right + down + "zm")
  expect player.press(escape) == before
}

const fewer_may_line_up = "Until it's marked, fewer than three may line up."

test "the master's page warns that fewer than three rings may line up until the mark is made" {
  var player = player_in(5, :master)
  _ = player.lay(:tithe_barn, 1989)
  expect player.mistakes_after_enter() == 0
  expect years_lined_up(player.lay(:bridge, 1930)).size == 2
  expect years_lined_up(player.lay(:bridge, 1930, 1915)).size == 4

  rules = player.read_rules()
  expect rules.contains("back a year. {fewer_may_line_up} Ask ")
  expect rules.ends_with("Date the other eight to finish. Enter to the shed q quit")
}

test "in any master valley, three lines show at each true year, unless the page says why not" (
  number: Int,
) {
  set_time_limit(120s)
  run_as_written()
  var player = player_in(number, :master)
  is_warned = player.read_rules().contains(fewer_may_line_up)
  for beam in copy player.app.game.puzzle.beams {
    // She may come to it from the far end of the record.
    while player.app.held != player.app.game.dated { player.app.pick(1) }
    player.app.slide(2026 - player.app.position().bark_year)
    _ = player.press("")
    player.app.slide(beam.truth.bark_year - 2026)
    unmarked = player.press("")
    expect years_lined_up(unmarked).size >= 3 or (beam.truth.mark is not none and is_warned)

    marked = player.lay(beam.source, beam.truth.bark_year, beam.truth.marked_year())
    expect years_lined_up(marked).size >= 3
    expect player.mistakes_after_enter() == 0
  }
}

const wrong_mark_can_be_strong = `A wrong mark can still read "a strong match".`

test "the ordinary page warns that a wrong mark can read as a strong match" {
  var player = player_in(1)
  _ = player.lay(:holt_barn, 1986)
  expect player.mistakes_after_enter() == 0
  expect player.lay(:inn, 1927, 1915).contains("a strong match")
  expect player.mistakes_after_enter() == 1

  rules = player.read_rules()
  expect rules.contains("\"no match\". {wrong_mark_can_be_strong} Date ")
  expect rules.ends_with(
    "Master For the master level, by eye, use --master or press l after a win. "
      + "Enter to the shed q quit"
  )
}

test "in any valley, only the right mark reads strong at a true year, unless the page says so" (
  number: Int,
) {
  set_time_limit(120s)
  run_as_written()
  var player = player_in(number)
  is_warned = player.read_rules().contains(wrong_mark_can_be_strong)
  puzzle = player.app.game.puzzle
  for n, beam in puzzle.beams {
    for mark in 0..beam.rings.size {
      position = Position { ..beam.truth, mark: if mark == 0 { none } else { mark } }
      if puzzle.records[n].verdict(beam.rings, position) is :strong and position != beam.truth {
        expect position.mark is not none and is_warned
      }
    }
  }
}
