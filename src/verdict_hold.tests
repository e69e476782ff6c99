// When a flight ends by itself, its verdict ignores Enter for half a second.
import tasks
import server/scenarios
import ./main
import ./support/game { Game }
import ./support/player { Player, enter, escape, left, right }
import ./support/tables { keys_for, loser, solution_of, winner }

test "a late skip leaves a win on the screen, and isn't kept or added to the wait" {
  var player = Player.at(1)
  _ = player.press("{winner}{enter}")
  won = player.watch_flight()
  expect won.contains("MISSION WON")
  expect player.press_after(100ms, enter) == won
  expect player.press_after(300ms, enter) == won
  expect player.press_after(300ms, "") == won
  expect player.press(enter).contains("Mission 2:")
}

test "a late skip leaves a rejection on the screen, and each verdict has its own half second" {
  var player = Player.at(1)
  _ = player.press("{loser}{enter}")
  rejected = player.watch_flight()
  expect rejected.contains("DESIGN REJECTED")
  expect rejected.contains("Missed: a flip of bit 3 sounds no alarm.")
  expect player.press_after(100ms, enter) == rejected
  expect player.press_after(100ms, escape).contains("Wires: 2")

  _ = player.press(enter)
  expect player.watch_flight() == rejected
  expect player.press_after(400ms, enter) == rejected
  expect player.press_after(200ms, enter).contains("Wires: 2")
}

test "in every mission, win or lose, the verdict ignores Enter for just half a second" {
  number = each(1..=10)
  var player = Player.at(number)
  _ = player.press(keys_for(each("", solution_of(number))) + enter)
  ending = player.watch_flight()
  expect player.press(enter) == ending
  expect player.press_after(500ms, enter) == ending

  _ = player.press_after(1ms, enter)
  expect player.app.screen is not :flight(_)
}

// A player at the moment when a rejected flight has ended by itself, on word 3.
fn at_a_fresh_verdict() -> Player {
  var player = Player.at(1)
  _ = player.press("{loser}{enter}")
  _ = player.watch_flight()
  player
}

test "every other key works at once on a fresh verdict" {
  (key, shown) = each(
    (left, "Word 2 of 43"),
    ("h", "Word 2 of 43"),
    (right, "Word 4 of 43"),
    ("l", "Word 4 of 43"),
    (escape, "Wires: 2"),
    ("?", "How to play"),
    ("q", "Leave the summer school?"),
  )

  var player = at_a_fresh_verdict()
  expect player.press(key).contains(shown)
}

test "other keys don't shorten or lengthen the wait, and Enter still closes a dialog" {
  var player = at_a_fresh_verdict()
  ending = player.press("")
  expect player.press_after(200ms, each("lh", "?{enter}", "q{enter}", "q{escape}")) == ending
  expect player.press_after(200ms, enter) == ending
  expect player.press_after(200ms, enter).contains("Wires: 2")
}

test "a terminal that's too small for a moment doesn't shorten or lengthen the wait" {
  var player = at_a_fresh_verdict()
  player.session.resize((79, 24))
  expect player.press_after(200ms, enter).contains("at least 80 by 24")

  player.session.resize((80, 24))
  expect player.press_after(200ms, enter).contains("DESIGN REJECTED")
  expect player.press_after(200ms, enter).contains("Wires: 2")
}

test "a flight that's skipped has no wait" {
  var player = Player.at(1)
  expect player.press("{winner}{enter}{enter}{enter}").contains("Mission 2:")
  expect player.press(escape).contains("1 ★  First Light")
}

test "a skip just before the last word has no wait" {
  var player = Player.at(1)
  var screen = player.press("{winner}{enter}")
  while not screen.contains("Word 42 of 43") { screen = player.press_after(10ms, "") }
  expect player.press(enter).contains("MISSION WON")
  expect player.press(enter).contains("Mission 2:")
}

test "one verdict's wait doesn't carry over to the next flight" {
  var player = at_a_fresh_verdict()
  expect player.press("{escape}{enter}{enter}").contains("DESIGN REJECTED")
  expect player.press(enter).contains("Wires: 2")
}

test "an Enter that was meant to skip a one-word flight leaves its verdict" {
  number = each(4, 5, 10)
  var player = Player.at(number)
  _ = player.wire(each("", solution_of(number)))
  ending = player.press_after(3s, "m!{enter}{enter}")
  expect ending.contains("Word 1 of 1") and player.watch_flight() == ending
  expect player.press(enter) == ending and player.press_after(500ms, enter) == ending

  _ = player.press_after(1ms, enter)
  expect player.app.screen is not :flight(_)
}

// A winning flight in mission 1 ends by itself after 3.9 seconds.
test "the real event loop measures the half second" with scenarios {
  (wait, continues) = each((4.0s, false), (4.3s, false), (4.5s, true))
  scenarios.run(main.main, autostart: false, () => {
    var game = Game.start()
    game.process.type_text(enter + winner + enter)
    _ = tasks.sleep(wait)
    expect game.send(enter).contains("Mission 2: Seven Sisters") == continues
    expect game.has_ever_shown("MISSION WON")
  })
}
