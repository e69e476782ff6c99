// A mission's limits stop the player at the keyboard, and the screen says why.
import ./support/layout { Part }
import ./support/player { Player, screen_after }

test "a wire past a limit is refused, with the reason" {
  total = screen_after("12345678j12345", mission: 4)
  expect total.contains("Wires: 12/12") and total.contains("You're out of wire.")

  per_check = screen_after("123", mission: 7)
  expect per_check.contains("2/2") and per_check.contains("That check can't take another wire.")
}

// How many wires each check has once the player has tried every cell, a row at a time.
fn wires_in_a_full_table(mission: Int) -> List<Int> {
  var player = Player.at(mission)
  checks = player.app.mission().rules.checks
  screen = player.press("12345678j".repeat(checks))

  // The panel's first row has the bits' numbers.
  Part.wiring_panel.rows(screen)[1..1 + checks].map(row => row.count("●"))
}

test wires_in_a_full_table {
  1  => [3, 3]
  2  => [7, 7, 7]
  3  => [4, 4, 4]
  4  => [8, 4, 0, 0]
  5  => [8, 8, 2, 0]
  6  => [5, 5, 5, 5]
  7  => [2, 2, 2, 2]
  8  => [7, 5, 0, 0]
  9  => [3, 3, 3, 3, 0]
  10 => [5, 5, 5, 5, 0]
}
