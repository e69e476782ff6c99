// What n says and does on the wiring screen, and when it costs the star. bench_view.tests compares
// the nudges with the plain model's, and nearest.tests tries the search by itself.
import ./rules { Slot }
import ./support/layout { Part }
import ./support/places { places_except }
import ./support/player { Player, enter, escape }
import ./support/tables { winner }

// The line below the sentence on the table's flaw, or "" if that has no nudge.
fn nudge_on(screen: Str) -> Text {
  rows = Part.status.rows(screen)
  rows.first_where(row => row.contains("from a win") or row.contains("already wins")) else ""
}

// Presses n, n and Space until the table wins, and lists the changes, as in "-A5 +C1".
fn follow_nudges(edit player: Player, count: Int) -> Text {
  var changes = List<Text>()
  for to_go in reverse 1..=count {
    distance = if to_go == 1 { "1 change from a win. " } else { "{to_go} changes from a win. " }
    expect nudge_on(player.press("n")).starts_with(distance)
    changes.push(
      nudge_on(player.press("n"))
        .replace("{distance}Add a wire from check ", "+")
        .replace("{distance}Remove the wire from check ", "-")
        .replace(" to bit ", "")
        .trim_suffix(".")
    )
    expect nudge_on(player.press(" ")) == "" and player.app.bench().refusal is none
  }

  expect nudge_on(player.press("n")) == "This table already wins."
  changes.join(" ")
}

fn nudges_from(mission: Int, columns: Str, count: Int) -> Text {
  var player = Player.at(mission)
  _ = player.wire(columns)
  follow_nudges(edit player, count)
}

test nudges_from {
  1, "", 4                              => "+A1 +A2 +B1 +B3"
  4, "A, B, C, D, ABC, ABD, AB", 4      => "-A5 -A6 +A8 +C1"
  8, "A, B, C, D, AC, BD", 3            => "+C2 +A7 +B7"
  10, "AC, BD, CE, AD, BE, ADE, BCD", 3 => "+B3 +C8 +E8"
}

test "the far tables of mission 10 get exact nudges too" {
  expect nudges_from(10, "ABCDE, ABCDE, ABCDE, ABCDE", 16)
    == "-A1 -B1 -B2 -C2 -D2 -B4 -A3 -E3 +A5 +D5 +B6 +E6 +A7 +C7 +B8 +D8"
  expect nudges_from(10, "", 18).count("+") == 18
}

test "a student who follows the nudges is told the price once, and earns a hollow star" {
  var player = Player.at(1)
  expect nudge_on(player.press("n"))
    == "4 changes from a win. Look at bit 1. (n again: the wire, for a ☆)"
  expect nudge_on(player.press("n")) == "4 changes from a win. Add a wire from check A to bit 1."
  expect nudge_on(player.press(" ")) == ""
  expect nudge_on(player.press("n")) == "3 changes from a win. Look at bit 2."
  expect follow_nudges(edit player, 3) == "+A2 +B1 +B3"
  expect player.press(enter + enter).contains("MISSION WON")
  expect player.press(escape).contains("☆ won with help")

  menu = player.press(escape)
  expect menu.contains("1 ☆  First Light") and menu.contains("1 of 10 won")
}

test "a first nudge and the tip are free, and help after a win has no price" {
  var player = Player.at(1)
  _ = player.wire("A, B")
  expect nudge_on(player.press("n"))
    == "2 changes from a win. Look at bit 3. (n again: the wire, for a ☆)"
  expect player.press("3j3jnnt{escape}{enter}{enter}{escape}").contains("★ won")
  expect nudge_on(player.press("cn")) == "4 changes from a win. Look at bit 1."

  again = player.press("nts{escape}{winner}{enter}{enter}")
  expect again.contains("MISSION WON") and player.press(escape).contains("★ won")
}

test "a first nudge drops its price once the solution has been shown" {
  var player = Player.at(1)
  expect nudge_on(player.press("nts{escape}")) == "4 changes from a win. Look at bit 1."
}

test "n in the tip's box gives no nudge, and costs nothing" {
  var player = Player.at(1)
  expect nudge_on(player.press("tnn{escape}")) == ""
  expect player.press("{winner}{enter}{enter}{escape}").contains("★ won")
}

test "a mission keeps its own nudge through moving, dialogs, a flight and the menu" {
  var player = Player.at(8)
  _ = player.wire("A, B, C, D, AC, BD")
  named = player.press("nn")
  expect nudge_on(named) == "3 changes from a win. Add a wire from check C to bit 2."

  _ = player.press("jl?{escape}t{escape}q{escape}{enter}{enter}{enter}{escape}")
  other = player.press("jjj{enter}")
  expect other.contains("Mission 1:") and nudge_on(other) == ""

  back = player.press("{escape}kkk{enter}")
  expect nudge_on(back) == nudge_on(named) and back != named
  expect player.press("n") == named and player.app.bench().cursor == Slot { check: 2, bit: 1 }
}

test "a refusal takes the nudge's line only while it shows, and doesn't start the nudge again" {
  var player = Player.at(4)
  expect player.wire("A, B, C, D, ABC, ABD, AB").contains("Wires: 12/12")
  first = nudge_on(player.press("n"))
  expect first.starts_with("4 changes from a win. Look at bit 5.")

  refused = player.press("8")
  expect refused.contains("You're out of wire.") and nudge_on(refused) == ""
  expect nudge_on(player.press("l")) == first

  second = player.press("8n")
  expect nudge_on(second) == "4 changes from a win. Remove the wire from check A to bit 5."
  expect not second.contains("You're out of wire.")
}

test "a flaw that takes two rows leaves room for a nudge" {
  var player = Player.at(10)
  _ = player.wire("ABCDE, ABC, DE")
  [flaw_start, flaw_end, nudge] =
    Part.status.rows(player.press(each("n", "nn"))) else panic("the status has three rows")
  expect "{flaw_start} {flaw_end}"
    == "Alike: a flip of bit 1 and the double flip 2+3 both sound alarms A, B, C, D and E."
  expect nudge.contains("changes from a win.") and not nudge.contains("…")
}

test "a nudge isn't a step to undo, and a key that leaves the table alone leaves the nudge" {
  var player = Player.at(1)
  undone = player.press("1nnu")
  expect undone.contains("Wires: 0") and nudge_on(undone) == ""

  first = player.press("n")
  expect player.press(each("u", "c", "8")) == first
}

test "n does nothing on the menu, in a flight or in a dialog" {
  var player = Player.at(1)
  _ = player.press(each("1", "1c"))
  screen = each(places_except([:wiring, :message_box])).visit(edit player)
  before = copy player.app
  expect player.press("nn") == screen and player.app == before
}
