// timbers [--master] [VALLEY]
//
// Plays Dating Old Timbers on the terminal.
import cli
import io
import screen_io { ScreenIo }
import terminal
import extra/term_ui as ui
import ./app { App }
import ./puzzle { Level }
import ./valley
import ./view

// A puzzle of dating old beams by their tree rings.
data Options {
  valley: Int?,  // the number of the valley to play, which is otherwise random
  master: Bool,  // play by eye, without the score
}

Options is cli.Cli { valley as "VALLEY" }

// How long the program has to finish after a signal such as SIGTERM.
const time_to_stop = 5s

// Takes over the terminal, runs the view until it ends, and then puts the terminal back.
fn run_on_screen(edit app: App) -> ui.Ending {
  (ending, received) = terminal.full_screen(time_to_stop, screen => with ScreenIo = screen.io() {
    ui.run(
      edit app,
      ui.Options { uses_mouse: false },
      (edit draft, edit provider) => with ui.View = edit provider { view.show(edit draft) },
    )
  })

  // If a signal stopped the program, it exits by that signal once main has returned.
  if received is some(signal) { Signals.exit_with_signal(signal) }
  ending
}

fn main() -> u8 {
  options = cli.read<Options>("timbers") catch e { return cli.report(e) }
  level: Level = if options.master { :master } else { :ordinary }
  var app = App.in_valley(options.valley else valley.random_number(), level)
  app.is_reading_help = true
  ending = run_on_screen(edit app) catch e {
    return io.report(1, "timbers: can't use the terminal: {e}")
  }

  match ending {
    :quit => 0
    :interrupted => 130  // as a shell reports Ctrl-C
  }
}
