// satellite
//
// Runs the game on the terminal until the player quits.
import cli
import io
import screen_io { ScreenIo }
import terminal
import extra/term_ui as ui
import ./app { App }
import ./keyboard { Keyboard }
import ./view

// Guard the Satellite's Bits: a puzzle about designing parity checks.
data Options is cli.Cli {}

// How long the program has to finish after a signal such as SIGTERM.
const time_to_stop = 5s

// An Esc that another key follows within 50 ms is read as that key with Alt.
const key_options = ui.Options { uses_mouse: false, uses_alt: true }

// All that lasts from one key to the next.
type State { app: App, keyboard: Keyboard }

// Takes over the terminal, runs the view until it ends, and then puts the terminal back.
fn run_on_screen(edit state: State) -> ui.Ending {
  (ending, received) = terminal.full_screen(time_to_stop, screen => with ScreenIo = screen.io() {
    ui.run(edit state, key_options, (edit draft, edit provider) => with ui.View = edit provider {
      view.show(edit draft.app, edit draft.keyboard)
    })
  })

  // If a signal stopped the program, it exits by that signal once main has returned.
  if received is some(signal) { Signals.exit_with_signal(signal) }
  ending
}

fn main() -> u8 {
  _ = cli.read<Options>("satellite") catch e { return cli.report(e) }
  var state = State { app: App.new(), keyboard: Keyboard.new() }
  ending = run_on_screen(edit state) catch e {
    return io.report(1, "satellite: can't use the terminal: {e}")
  }

  match ending {
    :quit => 0
    :interrupted => 130  // as a shell reports Ctrl-C
  }
}
