// A win earns a full star, or a hollow one if it came after help.
import ./support/layout { Part }
import ./support/player { Player, enter, escape, screen_after }
import ./support/tables { winner }

// What mission 1's title bar says after these keys, in which W wires a winner from the top row
// and L launches and comes back.
fn title_after(keys: Str) -> Text {
  screen = screen_after(keys.replace("W", winner).replace("L", enter + enter + escape))
  Part.title_bar.text(screen).trim_prefix("Mission 1: First Light").trim()
}

test title_after {
  "WL"                       => "★ won"
  "nWL"                      => "★ won"
  "n1nuWL"                   => "★ won"
  "WnnnL"                    => "★ won"
  "tnn\x1bWL"                => "★ won"
  "WLcnnts\x1bWL"            => "★ won"
  "\x1bj\rnnts\x1b\x1bk\rWL" => "★ won"
  "nn"                       => ""
  "nnL"                      => ""
  "nnWL"                     => "☆ won with help"
  "LnnWL"                    => "☆ won with help"
  "1nnuWL"                   => "☆ won with help"
  "nn nn nn nn nL"           => "☆ won with help"
  "Wts\x1bL"                 => "☆ won with help"
  "ts\x1bWcuL"               => "☆ won with help"
  "ts\x1bWLcWL"              => "☆ won with help"
}

test "a flight shows neither star" {
  flight = screen_after("nn{winner}{enter}")
  expect not flight.contains("☆") and not flight.contains("★")
}

test "a won mission stays won when a worse design is launched, which is still rejected" {
  var player = Player.at(1)
  expect not player.press(winner + enter).contains("★")

  rejected = player.press("{escape}3{enter}{enter}")
  expect rejected.contains("DESIGN REJECTED") and not rejected.contains("MISSION WON")

  bench = player.press(enter)
  expect bench.contains("Mission 1:") and bench.contains("★ won")
}

test "both stars count as won, and the menu explains the hollow one" {
  var player = Player.at(1)
  _ = player.press("ts{escape}")
  _ = player.wire("A, B, AB")
  _ = player.press("cu{enter}{enter}{enter}")
  _ = player.wire("A, B, AB, C, AC, BC, ABC")
  menu = player.press("{enter}{enter}{escape}{escape}")
  expect Part.menu_title.text(menu).contains("Missions: 2 of 10 won")
  expect Part.mission_list.rows(menu)[..2] == ["1 ☆ First Light 3 2", "> 2 ★ Seven Sisters 7 3"]
  expect Part.star_legend.text(menu)
    == "☆ won with help: a nudge named a wire, or the solution was shown"
}

test "the menu has no hollow star for help without a win, or help after one" {
  var player = Player.at(1)
  menu = player.press("{winner}{enter}{escape}ts{escape}{escape}j{enter}nn{escape}")
  expect menu.contains("1 of 10 won") and not menu.contains("☆")
}

test "a student who was helped in every mission graduates, and the menu still fits" {
  var player = Player.at(1)
  for _ in 0..10 {
    _ = player.press("ts{escape}")
    _ = player.wire_solution()
    _ = player.press(enter.repeat(3))
  }

  menu = player.press("")
  expect menu.contains("10 of 10 won") and menu.contains("You've graduated!")
  expect Part.mission_list.rows(menu).all(row => row.contains("☆"))
    and menu.contains("☆ won with help")
  expect menu.contains("q quit") and not menu.contains("…")
}
