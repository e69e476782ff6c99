import ./player { Player, enter, escape, keys_for, rows_of }

test "the menu gives each mission's terms, and stars only those that were won" {
  // Mission 3 is won and then cleared, and mission 4 is rejected.
  var player = Player.at(3)
  _ = player.press(keys_for("xx.x x.xx .xxx") + enter + enter + escape + "c" + escape)
  rows = rows_of(player.press("j{enter}1{enter}{enter}{escape}{escape}"))
  expect rows[7].contains("Missions: 1 of 10 won")
  expect rows[9..19] == [
    "1 First Light 3 2",
    "2 Seven Sisters 7 3",
    "3 ★ Who Checks the Checks? 4 3 check flips",
    "> 4 Copper Budget 8 4 few wires",
    "5 Shields Off 8 4 check flips, few wires",
    "6 Glancing Blow 5 4 doubles",
    "7 Two-Pin Gates 6 4 doubles, few wires",
    "8 Solar Flare 7 4 doubles, few wires",
    "9 Van Allen Belt 5 5 check flips, doubles, few wires",
    "10 Graduation Flight 8 5 check flips, doubles, few wires",
  ]

  expect not rows.any(row => row.contains("graduated"))
}
