import ./support/layout { Part }
import ./support/player { Player, enter, escape, up }

test "the menu gives each mission's terms, and stars only those that were won" {
  // Mission 3 is won and then cleared, and mission 4 is rejected.
  var player = Player.at(3)
  _ = player.wire_solution()
  _ = player.press(enter + enter + escape + "c" + escape)
  menu = player.press("j{enter}1{enter}{enter}{escape}{escape}")
  expect Part.menu_title.text(menu).contains("Missions: 1 of 10 won")
  expect Part.mission_list.rows(menu) == [
    "1 First Light 3 2",
    "2 Seven Sisters 7 3",
    "3 ★ Who Checks the Checks? 4 3 check flips",
    "> 4 Copper Budget 8 4 few wires",
    "5 Shields Off 8 4 check flips, few wires",
    "6 Glancing Blow 5 4 doubles",
    "7 Two-Pin Gates 6 4 doubles, few wires",
    "8 Solar Flare 7 4 doubles, few wires",
    "9 Van Allen Belt 5 5 check flips, doubles, few wires",
    "10 Graduation Flight 8 5 check flips, doubles, few wires",
  ]

  expect not menu.contains("graduated")
}

test "the menu wraps around, and each mission keeps its own design" {
  var player = Player.at(1)
  expect player.press("12{escape}").contains("> 1    First Light")
  expect player.press("{up}{enter}").contains("Mission 10: Graduation Flight")
  expect player.press("").contains("Wires:  0/20")
  expect player.press("{escape}j{enter}").contains("Wires: 2")
}

test "Esc changes nothing on the menu, and Space starts a mission" {
  var player = Player.new()
  menu = player.press("")
  expect player.press(escape) == menu

  bench = player.press("jj ")
  expect Part.title_bar.text(bench) == "Mission 3: Who Checks the Checks?"
  expect bench.contains("Wires: 0") and bench.contains("3 of 7 identified")
}
