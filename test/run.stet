// Plays the first mission in the built program, PROGRAM, on a terminal of its own, and then times
// the slowest nudges and sends the longest message.
import exec
import net
import settings
import tasks
import extra/tui

// Plays the program's output on `screen`, which is a terminal emulator, until that shows `text`.
fn wait_for(terminal: net.Conn, edit screen: tui.Pane, text: Str) {
  while not screen.frame(0).text().contains(text) {
    output = tasks.limit_waits(10s, () => terminal.next()) catch _ { none }
    _ = screen.push(output else panic("it didn't show {text}, but {screen.frame(0).text()}"))
  }
}

// Waits for the menu, since a key that came right after the Esc would count as typed with Alt.
fn go_to_menu(terminal: net.Conn, edit screen: tui.Pane) {
  terminal.add("\x1b".bytes)
  wait_for(terminal, edit screen, "Missions: 1 of 10 won")
}

fn expect_prompt_nudge(terminal: net.Conn, edit screen: tui.Pane, count: Int) {
  asked_at = Clock.monotonic()
  terminal.add("n".bytes)
  wait_for(terminal, edit screen, "{count} changes from a win.")
  wait = Clock.monotonic() - asked_at
  if wait > 500ms { panic("a nudge of {count} changes took {wait}") }
}

fn main() {
  program = settings.program("PROGRAM") else panic("PROGRAM isn't set")
  options = exec.Start {
    input: :terminal,
    output: :terminal,
    rows: 24,
    columns: 80,
    input_permit: exec.any_input(),
  }

  :started(child) = exec.start(program, options) else panic("it didn't start")
  terminal = Exec.stream(child, :input) else panic("it has no terminal")
  var screen = tui.Pane.new(80, 24, 0)
  wait_for(terminal, edit screen, "First Light")
  terminal.add("\r".bytes)
  wait_for(terminal, edit screen, "Wires: 0")

  // A design that misses bit 3 is rejected, once its flight has played in real time.
  terminal.add("1j2\r".bytes)
  wait_for(terminal, edit screen, "DESIGN REJECTED")
  wait_for(terminal, edit screen, "Missed: a flip of bit 3 sounds no alarm.")

  // Enter continues only once the verdict has had its half second.
  _ = tasks.sleep(600ms)

  // Wiring bit 3 to both checks wins.
  terminal.add("\r3k3\r\r".bytes)
  wait_for(terminal, edit screen, "MISSION WON")
  wait_for(terminal, edit screen, "Received  HELLO FROM ORBIT")
  terminal.add("\r".bytes)
  wait_for(terminal, edit screen, "Mission 2: Seven Sisters")

  // Mission 4 has the most winners, and all are equally far from its empty table, so the search
  // can skip none of them.
  go_to_menu(terminal, edit screen)
  terminal.add("jj\r".bytes)
  wait_for(terminal, edit screen, "Wires:  0/12")
  expect_prompt_nudge(terminal, edit screen, 12)

  // Mission 10 has the largest table.
  go_to_menu(terminal, edit screen)
  terminal.add("jjjjjj\r".bytes)
  wait_for(terminal, edit screen, "Wires:  0/20")
  expect_prompt_nudge(terminal, edit screen, 18)
  terminal.add("1234j".repeat(5).bytes)
  wait_for(terminal, edit screen, "Wires: 20/20")
  expect_prompt_nudge(terminal, edit screen, 16)

  // Mission 1 has the smallest words, so this is the longest flight. It plays in real time.
  message = "q 1nn?mts ".repeat(5) + "0123456789"
  go_to_menu(terminal, edit screen)
  terminal.add("j\rm{message}too long".bytes)
  wait_for(terminal, edit screen, "60/60")
  terminal.add("\r\r".bytes)
  wait_for(terminal, edit screen, "Radiation struck all 160 words")
  wait_for(terminal, edit screen, "Received  {message} ")
  terminal.add("qy".bytes)

  // Read to the end, since it can't end while the terminal's buffer is full.
  while tasks.limit_waits(10s, () => terminal.next()) is not none {}
  if not exec.wait_for_end(child) is :exited(0) { panic("it didn't end cleanly") }
}
