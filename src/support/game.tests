// Plays the real main, on a simulated machine with a terminal. A test calls these inside
// `scenarios.run`. It's slower than a Player, but has the real event loop, clock and exit status.
import tasks
import extra/tui
import server/scenarios { HostProcess }

// The running program, and its terminal, which has shown this many bytes of its output.
pub type Game {
  pub process: HostProcess,
  pane: tui.Pane = tui.Pane.new(80, 24, 0),
  shown_bytes: Size = 0,
}

pub fn Game.start() -> Game {
  var game = Game { process: scenarios.start_command("", has_terminal: true) }
  expect game.send("").contains("First Light")
  game
}

// Sends these bytes in one write, and returns the screen a fifth of a second later.
pub fn Game.send(edit self, bytes: Str) -> Text {
  @process.type_text(bytes)
  _ = tasks.sleep(200ms)
  output = @process.stdout_bytes()
  _ = @pane.push(output[@shown_bytes..])
  @shown_bytes = output.size
  expect @process.exit_code() is none
  @pane.frame(0).text()
}

pub fn Game.resize(edit self, columns: tui.Dimension, rows: tui.Dimension) -> Text {
  @process.resize(columns, rows)
  @pane.resize(columns, rows)
  @send("")
}

pub fn Game.has_ever_shown(self, text: Str) -> Bool { @process.stdout().contains(text) }

// Sends these bytes, and returns the exit status, or none if the program is still running.
pub fn Game.status_after(self, bytes: Str) -> Int? {
  @process.type_text(bytes)
  @process.wait_for_exit(1s)
}
