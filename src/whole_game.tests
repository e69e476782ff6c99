// These tests play from one screen to the next, and aren't about any one of them.
import ./support/layout { Part }
import ./support/player { Player, enter }
import ./verdict

// The keys are written out, as README.md gives them.
test "the example in README.md runs as shown" {
  var player = Player.new()
  unfinished = player.press("{enter}1j2")
  expect Part.wiring_panel.rows(unfinished)[..3] == ["bit 1 2 3", "A ● · ·", "B · [●] ·"]
  expect Part.fault_list.text(unfinished) == "1 A· ok 2 ·B ok 3 ·· missed"
  expect Part.status.text(unfinished) == "Missed: a flip of bit 3 sounds no alarm."
  expect player.press("3k3").contains("3   AB ok")

  _ = player.press(enter)
  ending = player.watch_for(5s)
  expect ending.contains("Received  HELLO FROM ORBIT")
  expect Part.outcome.text(ending)
    == "MISSION WON. The message survived. "
      + "Radiation struck all 43 words, and your checks repaired every one."
  expect player.press(enter).contains("Mission 2:")

  _ = player.press("qy")
  expect player.session.has_quit()
}

test "the whole game can be won from the keyboard" {
  var player = Player.at(1)
  for _ in 0..10 {
    mission = copy player.app.mission()
    _ = player.wire_solution()
    screen = player.press(enter + enter)
    expect screen.contains("Received  {mission.message}") and screen.contains("MISSION WON")
    expect not screen.contains("…")
    _ = player.press(enter)
  }

  menu = player.press("")
  expect menu.contains("10 of 10 won") and menu.contains("You've graduated!")
}

type Choices = List<u8> where it.size <= 60

test "no keys win a mission without a winning design, or pass a wiring limit" (
  first: u8,
  starts_solved: Bool,
  choices: Choices,
) {
  var player = Player.at(1 + first % 10)

  // Random keys would hardly ever reach a winning design by themselves.
  if starts_solved { _ = player.wire_solution() }

  for choice in choices {
    // Esc is intercepted, so it isn't listed.
    events = player.session.active_events() + [:key(:escape, :plain)]
    player.session.send_event(events[choice % events.size])
    expect not player.press("").contains("…")
    expect not player.press_after(100ms, "").contains("…")
    if player.session.has_quit() { return }

    bench = player.app.bench()
    expect bench.design.rules == player.app.mission().rules
    if bench.design.rules.max_wires is some(limit) { expect bench.design.wire_count() <= limit }
    if bench.winner is some(design) { expect verdict.first_flaw(design) is none }
  }
}
