// The game in terminals that are larger or smaller than 80 by 24.
import ./support/layout { box_on }
import ./support/player { Player, enter, escape }

test "a terminal that's too small says so, and keys change nothing until it grows" {
  var player = Player.at(1)
  player.session.resize(each((79, 24), (80, 23)))
  expect player.press("1").contains("at least 80 by 24")

  player.session.resize((120, 40))
  expect player.press("").contains("Wires: 0")
}

test "in a terminal that's too small, Esc closes a dialog, but doesn't leave the screen" {
  var player = Player.at(1)
  before = player.press(each("1", "1{enter}{enter}"))
  _ = player.press(each("", "?", "q"))
  player.session.resize((40, 10))
  _ = player.press(escape + escape)
  player.session.resize((80, 24))
  expect player.press("") == before
}

test "a screen of any size can be drawn" (columns: u8, rows: u8) {
  var player = Player.new((Int(columns), Int(rows)))
  _ = player.press("")
  _ = player.press("{enter}1")
}

test "n does nothing in a terminal that's too small" {
  var player = Player.at(1)
  before = player.press("")
  player.session.resize(each((79, 24), (80, 23)))
  _ = player.press("nn")
  player.session.resize((80, 24))
  expect player.press("") == before
}

test "m opens nothing in a terminal that's too small" {
  var player = Player.at(1)
  before = player.press("")
  player.session.resize(each((79, 24), (80, 23)))
  expect not player.press("m").contains("Your message")

  player.session.resize((80, 24))
  expect player.press("") == before
}

test "an open box keeps its draft, and its q, while the terminal is too small" {
  var player = Player.at(1)
  _ = player.press("mIra")
  player.session.resize(each((79, 24), (80, 23), (40, 20), (1, 1)))
  expect not player.press("q").contains("q to quit") and not player.session.has_quit()

  player.session.resize((80, 24))
  expect box_on(player.press("")) == ("Iraq", "4/60")
}
