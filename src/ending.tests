// The last screen: naming the barn's year, winning, and dealing another valley.
import ./player { Player, both_dated, down, enter, player_in, right, screen_after }

test "once the shed is empty, she's shown the chain and asked for the year" {
  screen = screen_after(both_dated)
  expect screen.contains("Living tree         1970–2026")
  expect screen.contains("Holt Barn tie beam  1915–1965")
  expect screen.contains("In what year was the oldest barn built?  ____")
}

test "the year can't be named before then" {
  expect not screen_after("1965" + enter).contains("was built")
  expect screen_after("1965" + both_dated).contains("built?  ____")
}

test "master valley 1 is won by ordinary valley 1's dates, and the last screen names the strays" {
  var player = player_in(1, :master)
  _ = player.lay(:forge, 1960)
  expect player.mistakes_after_enter() == 1 and player.press("").contains("✗ That isn't its date.")

  strays = "The Forge joist and the Granary post grew in another valley."
  asked = player.date_valley_1()
  expect asked.contains(strays) and asked.contains("In what year was the oldest barn built?")
  expect player.press("1772" + enter).contains("✗ Not 1772")

  won = player.press("1735" + enter)
  expect won.contains(strays) and won.contains("The oldest barn was built in 1735.")
}

test "an ordinary valley's last screen has no strays" {
  var player = player_in(1)
  expect not player.date_valley_1().contains("another valley")
}

test "only an ordinary valley's last screen says that every beam is dated, and both fit" {
  level: Level = each(:ordinary, :master)
  var player = player_in(1, level)
  _ = player.date_valley_1()
  screen = player.press("1772" + enter)
  expect screen.contains("Every beam is dated.") == (level is :ordinary)
  expect screen.contains("The valley's own beams are all dated.") == (level is :master)
  expect screen.contains("felled.") and screen.contains("✗ Not 1772") and screen.contains("q quit")
  expect not screen.contains("…")
}

test "a year has four digits, which can be erased, and part of one isn't an answer" {
  expect screen_after(both_dated + "\x7f19x657\x7f").contains("built?  196_")
  expect screen_after(both_dated + each("", "196") + enter).contains("0 mistakes")
}

test "Backspace erases whether it's sent as byte 127 or as Ctrl-H, and a plain h doesn't" {
  var player = player_in(1)
  asked = player.date_valley_1()
  expect asked.contains("built?  ____") and player.press("\x08") == asked
  erased = player.press("1746\x7f\x08")
  expect erased.contains("built?  17__") and player.press("h") == erased
  won = player.press("35" + enter)
  expect won.contains("The oldest barn was built in 1735.") and won.contains(" 0 mistakes")
}

test "of all the bytes that a key can send, a digit types and either Backspace erases one digit" {
  var player = Player.new()
  _ = player.press(both_dated)
  typed = each("", "1", "196", "1966")
  for byte in u8(0)..128 {
    // Ctrl-C, Enter, Ctrl-Z and q have other jobs.
    if byte is 3 | '\n' | '\r' | 26 | 'q' { continue }
    expected = match byte {
      8 | 127 => "{typed.first_bytes(max(typed.size - 1, 0))}"
      '0'..='9' => "{"{typed}{Char(byte)}".first_bytes(4)}"
      else => "{typed}"
    }

    _ = player.press("\x7f".repeat(4) + typed)
    screen = player.press("{Char(byte)}")
    expect screen.contains("built?  {expected.pad_end(4, '_')}") and screen.contains(" 0 mistakes")
  }
}

test "a wrong year is a mistake, and the right one wins" {
  var player = Player.new()
  wrong = player.press(both_dated + "1915" + enter)
  expect wrong.contains("✗ Not 1915") and wrong.contains("1 mistake ")
  expect player.press("1965" + enter).contains("The oldest barn was built in 1965.")
  expect player.app.game.is_won
}

test "other keys do nothing, and a refusal stays while she types the next year" {
  var player = player_in(1)
  asked = player.date_valley_1()
  for key in ["?", "z", "s", "m", "l", right, down] { expect player.press(key) == asked }

  refusal = "✗ Not 35. Look for the barn whose last ring is the earliest."
  wrong = player.press("0035" + enter)
  expect wrong.contains(refusal) and wrong.contains(" 1 mistake ")
  typed = player.press("17")
  expect typed.contains(refusal) and typed.contains("built?  17__")
  expect player.press("q35n") == typed

  won = player.press("35" + enter)
  expect won.contains(" 1 mistake ") and won.contains("The valley's historian orders a plaque.")
}

test "the praise for a win depends on the mistakes" {
  (mistakes, words) = each((0, "one mistake"), (1, "a plaque"), (3, "a plaque"), (4, "some tries"))
  wrong_dates = (right + enter).repeat(mistakes)
  expect screen_after(wrong_dates + both_dated + "1965" + enter).contains(words)
}

test "the winning screen counts the opinions that were spent, and fits" {
  (keys, count) = each(("", "0 second opinions"), ("ss", "1 second opinion"))
  var player = player_in(1, :master)
  _ = player.press(keys)
  _ = player.date_valley_1()
  won = player.press("s1735" + enter + "s")
  expect won.contains("You asked for {count}.") and won.contains("q quit") and not won.contains("…")
}

test "n starts a new valley, but only after a win" {
  run_as_written()
  expect screen_after(both_dated + "n").contains("record 1915–2026")
  screen = screen_after(both_dated + "1915" + enter + "1965" + enter + "n")
  expect screen.contains("record 1937–2026") and screen.contains("0 mistakes")
}

test "after a win, n deals a valley at the same level, and l one at the other" {
  run_as_written()
  (level, key, is_master) = each(
    (Level.master, "n", true),
    (Level.master, "l", false),
    (Level.ordinary, "n", false),
    (Level.ordinary, "l", true),
  )
  var player = player_in(1, level)
  _ = player.press("s" + right + enter + key)
  expect player.date_valley_1() == player.press(key)
  won = player.press("1735" + enter)
  expect won.contains(if level is :master { "l ordinary level" } else { "l master level" })

  screen = player.press(key)
  expect screen.contains("0 mistakes  record 1937–2026")
  expect screen.contains("master valley") == is_master
    and screen.contains("5 opinions") == is_master
  expect screen.contains("score   ?  judge it by eye") == is_master
}

test "a new valley forgets the wrong dates of the last" {
  run_as_written()
  var player = Player.new()
  _ = player.press(right + enter + both_dated + "1965" + enter)
  expect player.app.game.paid_for.size == 1
  _ = player.press("n")
  expect player.app.game.paid_for.is_empty()
}
