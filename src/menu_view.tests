import ./support/layout { Part }
import ./support/player { Player, enter, escape }
import ./support/tables { winner }

test "the menu gives each mission's terms, and stars only those that were won" {
  // Mission 3 is won and then cleared, and mission 4 is rejected.
  var player = Player.at(3)
  _ = player.wire_solution()
  _ = player.press(enter + enter + escape + "c" + escape)
  menu = player.press("j{enter}1{enter}{enter}{escape}{escape}")
  expect Part.menu_title.text(menu).contains("Missions: 1 of 10 won")
  expect Part.mission_list.rows(menu) == [
    "1 First Light 3 2",
    "2 Seven Sisters 7 3",
    "3 ★ Who Checks the Checks? 4 3 check flips",
    "> 4 Copper Budget 8 4 few wires",
    "5 Shields Off 8 4 check flips, few wires",
    "6 Glancing Blow 5 4 doubles",
    "7 Two-Pin Gates 6 4 doubles, few wires",
    "8 Solar Flare 7 4 doubles, few wires",
    "9 Van Allen Belt 5 5 check flips, doubles, few wires",
    "10 Graduation Flight 8 5 check flips, doubles, few wires",
  ]

  expect not menu.contains("graduated")
}

test "both stars count as won, and the menu explains the hollow one" {
  var player = Player.at(1)
  _ = player.press("ts{escape}")
  _ = player.wire("A, B, AB")
  _ = player.press("cu{enter}{enter}{enter}")
  _ = player.wire("A, B, AB, C, AC, BC, ABC")
  menu = player.press("{enter}{enter}{escape}{escape}")
  expect Part.menu_title.text(menu).contains("Missions: 2 of 10 won")
  expect Part.mission_list.rows(menu)[..2] == ["1 ☆ First Light 3 2", "> 2 ★ Seven Sisters 7 3"]
  expect Part.star_legend.text(menu)
    == "☆ won with help: a nudge named a wire, or the solution was shown"
}

test "the menu has no hollow star for help without a win, or help after one" {
  var player = Player.at(1)
  menu = player.press("{winner}{enter}{escape}ts{escape}{escape}j{enter}nn{escape}")
  expect menu.contains("1 of 10 won") and not menu.contains("☆")
}

test "a student who was helped in every mission graduates, and the menu still fits" {
  var player = Player.at(1)
  for _ in 0..10 {
    _ = player.press("ts{escape}")
    _ = player.wire_solution()
    _ = player.press(enter.repeat(3))
  }

  menu = player.press("")
  expect menu.contains("10 of 10 won") and menu.contains("You've graduated!")
  expect Part.mission_list.rows(menu).all(row => row.contains("☆"))
    and menu.contains("☆ won with help")
  expect menu.contains("q quit") and not menu.contains("…")
}
