// These tests run the real main on a fake terminal. Time is simulated, so waiting takes no time.
import sockets { FakeSignals }
import system { FakeEnv, FakeLog, FakeStdin, FakeStdout }
import unix { FakeTerminal }
import extra/tui
import ./player { down, enter, page_down }

with Env = FakeEnv.new(),
  Log = FakeLog.new(),
  Signals = FakeSignals.new(),
  Stdin = FakeStdin { input: [], stays_open: true },
  Stdout, Console = FakeStdout.new(),
  Terminal = FakeTerminal.new()

test "q quits, and the terminal is put back" {
  // If the q were lost, the program would rightly keep running.
  run_as_written()
  Stdin.after(2s, "q")
  expect main() == 0 and Terminal.mode is :normal
  expect Stdout.out.contains("Dating Old Timbers")
}

test "q and y quit with exit code 0 once a beam is dated" {
  run_as_written()
  Env.arguments = ["1"]
  Stdin.after(1s, enter + down.repeat(4) + page_down.repeat(3) + enter + "q")
  Stdin.after(2s, "y")
  expect main() == 0 and Stdout.out.contains("Leave the valley?")
}

test "a number chooses the valley" {
  run_as_written()
  Env.arguments = ["12"]
  Stdin.after(1s, "q")
  expect main() == 0 and Stdout.out.contains("valley 12")
}

test "--master plays the master level, before or after a number, or with none" {
  run_as_written()
  (arguments, title) = each(
    ("--master 1", "master valley 1 "),
    ("1 --master", "master valley 1 "),
    ("--master", "master valley "),
  )
  Env.arguments = arguments.words().map(word => "{word}")
  Stdin.after(1s, "q")
  expect main() == 0

  var screen = tui.Pane.new(80, 24, 0)
  _ = screen.push(Stdout.out[..Stdout.out.find_bytes("\x1b[?1049l") else Stdout.out.size])
  expect screen.frame(0).text().contains(title)
}

test "a valley has to be a number" {
  Env.arguments = ["oak"]
  expect main() == 2 and Stdout.out.is_empty()
}

test "Ctrl-C isn't a success" {
  run_as_written()
  Stdin.after(1s, "\x03")
  expect main() == 130
}

test "the terminal is put back after SIGTERM" {
  run_as_written()  // If the signal were lost, the program would rightly keep running.
  Signals.after(1s, :term)
  _ = main()
  expect Terminal.mode is :normal and Signals.exit_signal == :term
}

test "it says so if there's no terminal" {
  Terminal.attached = false
  expect main() == 1 and Log.lines.any(line => line.contains("can't use the terminal"))
}
