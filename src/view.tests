// These tests play the game on a Session, which runs the view with no terminal.
import ./missions { missions }
import ./support/layout { Part }
import ./support/player { Player, down, enter, escape, right, screen_after, up }
import ./support/tables { keys_for, winner }
import ./verdict

test "each toggle shows which faults are missed or look alike" {
  var player = Player.at(1)
  expect player.press("").contains("Missed: a flip of bit 1 sounds no alarm.")

  alike = player.press(" {right} ")
  expect alike.contains("1   A· = 2") and alike.contains("2   A· = 1")
  expect alike.contains("3   ·· missed") and alike.contains("0 of 3 identified")
  expect alike.contains("Alike: a flip of bit 1 and a flip of bit 2 both sound alarm A.")

  solved = player.press("{down} 3")
  expect solved.contains("2   AB ok") and solved.contains("Every fault has its own alarms.")
}

test "hjkl move the cursor, c clears and u undoes" {
  expect screen_after("jll hk ").contains(" A   · [●] · ")
  expect screen_after("123c").contains("Wires: 0")
  expect screen_after("123cu").contains("Wires: 3")
}

test "a terminal that's too small says so, and keys change nothing until it grows" {
  var player = Player.at(1)
  player.session.resize(each((79, 24), (80, 23)))
  expect player.press("1").contains("at least 80 by 24")

  player.session.resize((120, 40))
  expect player.press("").contains("Wires: 0")
}

test "in a terminal that's too small, Esc closes a dialog, but doesn't leave the screen" {
  var player = Player.at(1)
  before = player.press(each("1", "1{enter}{enter}"))
  _ = player.press(each("", "?", "q"))
  player.session.resize((40, 10))
  _ = player.press(escape + escape)
  player.session.resize((80, 24))
  expect player.press("") == before
}

test "a screen of any size can be drawn" (columns: u8, rows: u8) {
  var player = Player.new((Int(columns), Int(rows)))
  _ = player.press("")
  _ = player.press("{enter}1")
}

test "the menu wraps around, and each mission keeps its own design" {
  var player = Player.at(1)
  expect player.press("12{escape}").contains("> 1    First Light")
  expect player.press("{up}{enter}").contains("Mission 10: Graduation Flight")
  expect player.press("").contains("Wires:  0/20")
  expect player.press("{escape}j{enter}").contains("Wires: 2")
}

test "each mission keeps its own undo steps" {
  var player = Player.at(1)
  expect player.press("12{escape}j{enter}567u").contains("Wires: 2")
  expect player.press("{escape}k{enter}u").contains("Wires: 1")
}

test "a wire past a limit is refused, with the reason" {
  total = screen_after("12345678j12345", mission: 4)
  expect total.contains("Wires: 12/12") and total.contains("You're out of wire.")

  per_check = screen_after("123", mission: 7)
  expect per_check.contains("2/2") and per_check.contains("That check can't take another wire.")
}

// How many wires each check has once the player has tried every cell, a row at a time.
fn wires_in_a_full_table(mission: Int) -> List<Int> {
  var player = Player.at(mission)
  checks = player.app.mission().rules.checks
  screen = player.press("12345678j".repeat(checks))

  // The panel's first row has the bits' numbers.
  Part.wiring_panel.rows(screen)[1..1 + checks].map(row => row.count("●"))
}

test wires_in_a_full_table {
  1  => [3, 3]
  2  => [7, 7, 7]
  3  => [4, 4, 4]
  4  => [8, 4, 0, 0]
  5  => [8, 8, 2, 0]
  6  => [5, 5, 5, 5]
  7  => [2, 2, 2, 2]
  8  => [7, 5, 0, 0]
  9  => [3, 3, 3, 3, 0]
  10 => [5, 5, 5, 5, 0]
}

test "every mission's screen shows all of its faults, with nothing cut off" {
  number = each(1..=10)
  var player = Player.at(number)
  screen = player.press("")
  expect not screen.contains("…")
  for fault in player.app.mission().rules.faults() {
    expect screen.contains(" {fault.label().pad_end(3)} ")
  }
}

test "a flight plays by itself, and a winning design's message survives" {
  var player = Player.at(1)
  start = player.press(winner + enter)
  expect start.contains("Word 1 of 43") and not start.contains("WON")

  for _ in 0..50 {
    player.session.advance(100ms)
    _ = player.press("")
  }

  end = player.press("")
  expect end.contains("Received  HELLO FROM ORBIT") and end.contains("MISSION WON")
  expect player.press(escape).contains("★ won")
}

test "a rejection shows the garbled message, the flaw, and a word that it ruined" {
  var player = Player.at(1)
  alike = player.press(keys_for("A, B, A") + enter + enter)
  expect alike.contains("DESIGN REJECTED") and not alike.contains("Received  HELLO FROM ORBIT")
  expect alike.contains("Alike: a flip of bit 1 and a flip of bit 3 both sound alarm A.")
  expect alike.contains("fault 3 sounds alarm A") and alike.contains("fault 1 is blamed by mistake")
  expect player.press("h").contains("fault 2 is blamed, and undone")

  missed = player.press("{enter}3{enter}{enter}")
  expect missed.contains("Mission 1:")
    and missed.contains("Missed: a flip of bit 3 sounds no alarm.")
  expect missed.contains("nothing is noticed") and player.app.won_count() == 0
}

test "the whole game can be won from the keyboard" {
  var player = Player.at(1)
  for _ in 0..10 {
    mission = copy player.app.mission()
    _ = player.wire_solution()
    screen = player.press(enter + enter)
    expect screen.contains("Received  {mission.message}") and screen.contains("MISSION WON")
    expect not screen.contains("…")
    _ = player.press(enter)
  }

  menu = player.press("")
  expect menu.contains("10 of 10 won") and menu.contains("You've graduated!")
}

test "each mission shows its own briefing and its own tip, in full" {
  position = each(0..missions.size)
  var player = Player.at(position + 1)
  expect Part.briefing.text(player.press("")).contains(missions[position].briefing)
  expect Part.tip_box.text(player.press("t")).contains(missions[position].tip)
}

fn briefing_shown(mission: Int) -> Text { Part.briefing.text(screen_after("", mission)) }

test "mission 6 is the one that says that the order of the columns matters" {
  expect briefing_shown(6).ends_with("and stays quiet. The order of the columns matters now.")
  expect briefing_shown(8).ends_with("and you need 13 of them.")
}

type Choices = List<u8> where it.size <= 60

test "no keys win a mission without a winning design, or pass a wiring limit" (
  first: u8,
  starts_solved: Bool,
  choices: Choices,
) {
  var player = Player.at(1 + first % 10)

  // Random keys would hardly ever reach a winning design by themselves.
  if starts_solved { _ = player.wire_solution() }

  for choice in choices {
    // Esc is intercepted, so it isn't listed.
    events = player.session.active_events() + [:key(:escape, :plain)]
    player.session.send_event(events[choice % events.size])
    expect not player.press("").contains("…")
    expect not player.press_after(100ms, "").contains("…")
    if player.session.has_quit() { return }

    bench = player.app.bench()
    expect bench.design.rules == player.app.mission().rules
    if bench.design.rules.max_wires is some(limit) { expect bench.design.wire_count() <= limit }
    if bench.winner is some(design) { expect verdict.first_flaw(design) is none }
  }
}
