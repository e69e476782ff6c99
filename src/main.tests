// These tests run the real main on a fake terminal. Time is simulated, so waiting takes no time.
import sockets { FakeSignals }
import system { FakeEnv, FakeLog, FakeStdin, FakeStdout }
import unix { FakeTerminal }
import extra/tui { Frame, Style }
import ./support/layout { text_in }
import ./support/tables { keys_for }

with Env = FakeEnv.new(),
  Log = FakeLog.new(),
  Signals = FakeSignals.new(),
  Stdin = FakeStdin { input: [], stays_open: true },
  Stdout, Console = FakeStdout.new(),
  Terminal = FakeTerminal.new()

test "q quits, and the terminal is put back" {
  // If the q were lost, the program would rightly keep running.
  run_as_written()
  Stdin.after(2s, "q")
  expect main() == 0 and Terminal.mode is :normal
  expect Stdout.out.contains("First Light")
}

test "the terminal is put back after SIGTERM" {
  run_as_written()  // If the signal were lost, the program would rightly keep running.
  Signals.after(1s, :term)
  _ = main()
  expect Terminal.mode is :normal and Signals.exit_signal == :term
}

test "it says so if there's no terminal" {
  Terminal.attached = false
  expect main() == 1 and Log.lines.any(line => line.contains("can't use the terminal"))
}

// What the program draws for a table that has faults of every mark.
fn wiring_screen() -> Frame {
  Stdout.out.clear()
  Stdin.after(1s, "jjjjj\r" + keys_for("A, B, B"))
  Stdin.after(2s, "\x03")
  expect main() == 130

  // The terminal's own screen comes back at the end, so stop before that.
  var pane = tui.Pane.new(80, 24, 0)
  _ = pane.push(Stdout.out.cut_bytes("\x1b[?1049l").0)
  pane.frame(0)
}

test "NO_COLOR turns the colors off, and leaves the text and the highlights" {
  run_as_written()
  Env.vars["TERM"] = "xterm-256color"
  colored = wiring_screen()
  Env.vars["NO_COLOR"] = "1"
  plain = wiring_screen()

  expect text_in(colored, style => style.color != Style {}.color).join("").contains("missed")
  expect text_in(plain, style => style.color != Style {}.color).join("") == ""
  expect text_in(plain, _ => true) == text_in(colored, _ => true)
  expect text_in(plain, style => style.reverse) == text_in(colored, style => style.reverse)
}
