// The game in terminals that are larger or smaller than 80 by 24.
import ./support/layout { Part, box_on }
import ./support/player { Player, enter, escape }
import ./support/tables { winner }

test "a larger terminal shows the same screen in its middle" {
  var player = Player.at(1)
  screen = player.press("")
  player.session.resize((100, 30))
  indented = screen.lines().map(row => " ".repeat(10) + row).join("\n")
  expect without_trailing_spaces(player.press("")) == without_trailing_spaces("\n\n\n" + indented)
}

fn without_trailing_spaces(screen: Str) -> Text {
  screen.trim_end().lines().map(row => row.trim_end()).join("\n")
}

test "a terminal that's too small says so, and keys change nothing until it grows" {
  var player = Player.at(1)
  player.session.resize(each((79, 24), (80, 23)))
  expect player.press("1").contains("at least 80 by 24")

  player.session.resize((120, 40))
  expect player.press("").contains("Wires: 0")
}

test "in a terminal that's too small, Esc closes a dialog, but doesn't leave the screen" {
  var player = Player.at(1)
  before = player.press(each("1", "1{enter}{enter}"))
  _ = player.press(each("", "?", "q"))
  player.session.resize((40, 10))
  _ = player.press(escape + escape)
  player.session.resize((80, 24))
  expect player.press("") == before
}

test "a screen of any size can be drawn" (columns: u8, rows: u8) {
  var player = Player.new((Int(columns), Int(rows)))
  _ = player.press("")
  _ = player.press("{enter}1")
}

test "n does nothing in a terminal that's too small" {
  var player = Player.at(1)
  before = player.press("")
  player.session.resize(each((79, 24), (80, 23)))
  _ = player.press("nn")
  player.session.resize((80, 24))
  expect player.press("") == before
}

test "m opens nothing in a terminal that's too small" {
  var player = Player.at(1)
  before = player.press("")
  player.session.resize(each((79, 24), (80, 23)))
  expect not player.press("m").contains("Your message")

  player.session.resize((80, 24))
  expect player.press("") == before
}

test "an open box keeps its draft, and its q, while the terminal is too small" {
  var player = Player.at(1)
  _ = player.press("mIra")
  player.session.resize(each((79, 24), (80, 23), (40, 20), (1, 1)))
  expect not player.press("q").contains("q to quit") and not player.session.has_quit()

  player.session.resize((80, 24))
  expect box_on(player.press("")) == ("Iraq", "4/60")
}

test "an open box still takes letters and Enter while the terminal is too small" {
  var player = Player.at(1)
  _ = player.press("mHi")
  player.session.resize((40, 10))
  expect player.press("!").contains("Your message")
  expect not player.press(enter).contains("Your message")

  player.session.resize((80, 24))
  expect box_on(player.press("m")) == ("Hi!", "3/60")
}

test "a solution that's shown in a terminal that's too small still costs the star" {
  var player = Player.at(1)
  _ = player.press("t")
  player.session.resize((40, 20))
  expect player.press("s").contains("One solution")

  _ = player.press(escape)
  player.session.resize((80, 24))
  bench = player.press(winner + enter + enter + escape)
  expect Part.title_bar.text(bench).ends_with("☆ won with help")
}

test "a flight waits while the terminal is too small, and then plays on" {
  var player = Player.at(1)
  launched = player.press(winner + enter)
  player.session.resize((40, 10))
  expect player.watch_for(5s).contains("Please make the terminal")

  player.session.resize((80, 24))
  expect player.press("") == launched
  expect launched.contains("Word 1 of 43") and Part.outcome.text(launched) == ""
  expect player.watch_flight().contains("MISSION WON")
}
