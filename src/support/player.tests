// Plays the game on a Session, which runs the view with no terminal.
import extra/term_ui as ui
import extra/tui { Frame }
import ../app { App }
import ../keyboard { Keyboard, escape_delay }
import ../view
import ./tables { keys_for, loser, solution_of }

pub const enter = "\r"
pub const escape = "\x1b"
pub const backspace = "\x7f"
pub const ctrl_c = "\x03"
pub const up = "\x1b[A"
pub const down = "\x1b[B"
pub const right = "\x1b[C"
pub const left = "\x1b[D"

// A terminal sends Alt and a key as Esc and that key.
pub fn alt(key: Str) -> Text { escape + key }

// Every key that a terminal sends as one byte, with or without Ctrl and Shift, and then a few wider
// characters, the arrows, Shift-Tab, Delete, Page Up, Page Down, F1 and the keypad's Enter.
pub fn every_key() -> List<Text> {
  sequences = "[A [B [C [D [Z [3~ [5~ [6~ OP OM".words().map(ending => escape + ending)
  List.filled_by(128, byte => "{Char(u8(byte))}") + ["é", "★"] + sequences
}

// Some terminals put Alt inside an arrow's or a page key's sequence instead.
pub fn every_key_with_alt() -> List<Text> {
  sequences = "[1;3A [1;3B [1;3C [1;3D [5;3~ [6;3~".words().map(ending => escape + ending)
  every_key().map(key => alt(key)) + sequences
}

// These keys lead from a fresh game to mission 1 with A, B and a free first nudge.
pub const to_a_first_nudge = enter + loser + "n"

pub const greeting = "Hello, Mom! I'm in orbit now."

pub data Player { app: App, keyboard: Keyboard, session: ui.Session }

pub fn Player.new(size: (Int, Int) = (80, 24)) -> Player {
  Player { app: App.new(), keyboard: Keyboard.new(), session: ui.Session.new(size) }
}

pub fn Player.frame(edit self) -> Frame {
  @session.render((edit provider) => with ui.View = edit provider {
    view.show(edit @app, edit @keyboard)
  })
}

// Returns the text on the screen after a terminal has sent these bytes in one write.
pub fn Player.send(edit self, bytes: Str) -> Text {
  @session.send_keys(bytes)
  @frame().text()
}

// Returns the text on the screen after these keys. Each Esc is pressed by itself, and isn't Alt.
pub fn Player.press(edit self, keys: Str) -> Text {
  var start = 0
  for at in 0..keys.size {
    if keys[at] != '\x1b' or keys.get(at + 1) == '[' { continue }
    _ = @send(keys[start..at + 1])
    @session.advance(escape_delay)
    _ = @frame()
    start = at + 1
  }

  @send(keys[start..])
}

// Returns the text on the screen once this long has passed, and then these keys are pressed.
pub fn Player.press_after(edit self, wait: Duration, keys: Str) -> Text {
  @session.advance(wait)
  @press(keys)
}

// Returns the screen once this long has passed, in steps that are short enough for a flight to
// play.
pub fn Player.watch_for(edit self, time: Duration) -> Text {
  step = 50ms
  var screen = @press("")
  for _ in 0..time.ms() / step.ms() { screen = @press_after(step, "") }
  screen
}

// Lets a flight play, and returns the screen at the moment when its verdict shows.
pub fn Player.watch_flight(edit self) -> Text {
  var screen = @press("")
  while not screen.contains("MISSION WON") and not screen.contains("DESIGN REJECTED") {
    screen = @press_after(@session.next_timeout() else panic("the flight has stopped"), "")
  }

  screen
}

// A player who has just opened this mission, counting from 1.
pub fn Player.at(mission: Int) -> Player {
  var player = Player.new()
  _ = player.press(down.repeat(mission - 1) + enter)
  player
}

pub fn Player.wire(edit self, columns: Str) -> Text { @press(keys_for(columns)) }

pub fn Player.wire_solution(edit self) -> Text { @wire(solution_of(@app.current + 1)) }

// The screen after these keys, in a mission that has just been opened.
pub fn screen_after(keys: Str, mission: Int = 1) -> Text {
  var player = Player.at(mission)
  player.press(keys)
}
