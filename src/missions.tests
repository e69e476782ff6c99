import ./support/layout { Part }
import ./support/player { Player, screen_after }

test "each known solution fits its table and its limits, and wins" {
  mission = missions[each(0..missions.size)]
  rules = mission.rules
  rows = mission.solution_picture.words().list()
  expect rows.size == rules.checks and rows.all(row => row.size == rules.bits)
  if rules.max_wires is some(limit) { expect mission.solution_picture.count("x") <= limit }
  if rules.max_wires_per_check is some(limit) { expect rows.all(row => row.count("x") <= limit) }
  expect verdict.first_flaw(mission.solution()) is none
}

test "no mission is won by an empty table" {
  expect missions.all(mission => verdict.first_flaw(Design.new(mission.rules)) is some(:missed(_)))
}

test "the missions list as many faults as their briefings imply" {
  expect missions.map(mission => mission.rules.faults().size) == [3, 7, 7, 8, 12, 9, 11, 13, 19, 25]
}

// A mission's bits, checks, failing check bits, double flips, wires in all and wires on a check.
fn terms(mission_number: Int) -> (Int, Int, Bool, Bool, Size?, Size?) {
  rules = missions[mission_number - 1].rules
  (
    rules.bits,
    rules.checks,
    rules.has_failing_checks,
    rules.has_double_flips,
    rules.max_wires,
    rules.max_wires_per_check,
  )
}

// Every other check takes a mission's terms as given, so only this notices when one changes. It's
// the table in README.md, and the briefings and tips quote its numbers.
test terms {
  1  => (3, 2, false, false, none, none)
  2  => (7, 3, false, false, none, none)
  3  => (4, 3, true, false, none, none)
  4  => (8, 4, false, false, 12, none)
  5  => (8, 4, true, false, 18, none)
  6  => (5, 4, false, true, none, none)
  7  => (6, 4, false, true, none, 2)
  8  => (7, 4, false, true, 12, none)
  9  => (5, 5, true, true, 12, 3)
  10 => (8, 5, true, true, 20, 5)
}

test "each mission shows its own briefing and its own tip, in full" {
  position = each(0..missions.size)
  var player = Player.at(position + 1)
  expect Part.briefing.text(player.press("")).contains(missions[position].briefing)
  expect Part.tip_box.text(player.press("t")).contains(missions[position].tip)
}

fn briefing_shown(mission: Int) -> Text { Part.briefing.text(screen_after("", mission)) }

test "mission 6 is the one that says that the order of the columns matters" {
  expect briefing_shown(6).ends_with("and stays quiet. The order of the columns matters now.")
  expect briefing_shown(8).ends_with("and you need 13 of them.")
}
