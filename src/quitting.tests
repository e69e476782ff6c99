// q quits, and asks first if that would lose any work. Ctrl-C is in ctrl_c.tests.
import server/scenarios
import ./main
import ./support/game { Game }
import ./support/player { Player, enter, escape }
import ./support/tables { winner }

fn quits_after(keys: Str) -> Bool {
  var player = Player.at(1)
  _ = player.press(keys)
  player.session.has_quit()
}

test quits_after {
  "q"                   => true
  "?q"                  => true
  "1q"                  => false
  "1qq"                 => false
  "1qy"                 => true
  "1q\x1by"             => false
  "{winner}\r\x1bcq"    => false
  "1\x1bjq"             => false
  "1uq"                 => true
  "cq"                  => true
  "nnq"                 => true
  "1cq"                 => false
  "1c?q"                => false
  "1cqy"                => true
  "1cuuq"               => true
  "{winner}\r\x1buuuuq" => false
}

test "q quits at once, with status 0, when there's nothing to undo" with scenarios {
  keys = each("1u", "c", "nn")
  scenarios.run(main.main, autostart: false, () => {
    game = Game.start()
    expect game.status_after(enter + keys + "q") == 0
    expect not game.has_ever_shown("Leave the summer school?")
  })
}

test "q asks about a table that was cleared, and undo then brings it back" {
  var player = Player.at(1)
  expect player.press("{winner}cq").contains("Leave the summer school?")

  restored = player.press("{escape}u")
  expect restored.contains("Wires: 4") and restored.contains("Every fault has its own alarms.")
  expect not player.session.has_quit()
}

test "q asks when every table is empty, and the undo steps are in another mission" {
  var player = Player.at(each(1..=10))
  expect player.press("11{escape}j{enter}q").contains("Leave the summer school?")
  expect not player.session.has_quit()
}

test "q works in a terminal that's too small" {
  var player = Player.at(1)
  _ = player.press("1")
  player.session.resize((40, 10))
  expect player.press("q").contains("Leave the summer school?")

  _ = player.press("y")
  expect player.session.has_quit()
}
