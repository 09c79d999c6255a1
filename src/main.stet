// gcstep
//
// Shows a toy heap on the terminal, and steps a garbage collector through it.
import cli
import io
import screen_io { ScreenIo }
import terminal
import extra/term_ui as ui
import ./app { App }
import ./screen { Screen }
import ./view

// Steps a generational garbage collector through a toy heap.
data Options is cli.Cli {}

// How long the program has to finish after a signal such as SIGTERM.
const time_to_stop = 5s

// Takes over the terminal, runs the view until it ends, and then puts the terminal back and leaves
// the score on it.
fn run_on_screen() -> ui.Ending {
  var state = Screen { app: App.new(:neighbors) }
  (ending, received) = terminal.full_screen(time_to_stop, screen => with ScreenIo = screen.io() {
    ui.run(
      edit state,
      ui.Options { uses_mouse: false },
      (edit draft, edit provider) => with ui.View = edit provider { view.show(edit draft) },
    )
  })

  // If a signal stopped the program, it exits by that signal once main has returned.
  if received is some(signal) {
    Signals.exit_with_signal(signal)
  } else if state.app.score.report() is some(line) {
    Console.print(line)
  }

  ending
}

fn main() -> u8 {
  _ = cli.read<Options>("gcstep") catch e { return cli.report(e) }
  ending = run_on_screen() catch e { return io.report(1, "gcstep: can't use the terminal: {e}") }

  match ending {
    :quit => 0
    :interrupted => 130  // as a shell reports Ctrl-C
  }
}
