// The help, and the boxes that show a tip and a solution. What the tips advise is in tips.tests.
import ./support/layout { Part }
import ./support/player { Player, enter, escape, screen_after }
import ./support/tables { winner }

test "help fits on the screen, and takes the keys until it's closed" {
  var player = Player.at(1)
  help = player.press("?12")
  expect help.contains("How to play") and help.contains("Esc close") and not help.contains("…")

  closed = player.press(escape)
  expect closed.contains("Wires: 0") and not closed.contains("How to play")
}

test "the help and every tip's box say what costs the star, and fit on the screen" {
  (key, box) = each(("?", Part.help_box), ("t", Part.tip_box))
  screen = screen_after(key, mission: each(1..=10))
  expect box.text(screen).contains(
    "The tip and a first n are free. Before you've won, a second n or the solution costs the "
      + "mission's ★, and a win then earns a ☆."
  )

  expect screen.contains("Esc close") and not screen.contains("…")
}

test "a tip leads to the known solution, which leaves the player's design alone" {
  var player = Player.at(each(1..=10))
  expect player.press("1t").contains("Your instructor says")

  screen = player.press("s")
  for row in player.app.mission().solution_picture.words() {
    expect screen.contains(row.replace("x", " ● ").replace(".", " · "))
  }

  expect player.app.bench().design.wire_count() == 1 and player.app.won_count() == 0
}

test "the quit question takes the tip's place, and Enter only closes the solution" {
  var player = Player.at(1)
  bench = player.press("1")
  expect bench.contains("Wires: 1")

  question = player.press("tq")
  expect question.contains("Leave the summer school?")
  expect not question.contains("Your instructor says")
  expect player.press(escape) == bench
  expect player.press("ts{enter}") == bench
}

test "a flight plays on behind the help" {
  var player = Player.at(1)
  _ = player.press("{winner}{enter}?")
  expect player.watch_for(5s).contains("How to play")

  ending = player.press(enter)
  expect ending.contains("Word 43 of 43") and ending.contains("MISSION WON")
  expect not ending.contains("How to play")
}
