// What the missions' tips say, and whether a student who follows them wins.
import random
import ./missions { missions }
import ./rules { Rules }
import ./support/layout { Part }
import ./support/model
import ./support/player { Player, enter, escape, screen_after }

// The columns that are wired so far, each with a binary digit for each check.
type Table = List<Int>

// A student wires a column at a time, and always takes a cheapest one that doesn't clash. The
// methods differ in where they start, and in whether bit 2 has to get four wires.
type Method = left_to_right | four_wires_on_bit_2 | right_to_left

table method_of_tip(mission_number: Int) -> Method {
  8    => :four_wires_on_bit_2
  10   => :right_to_left
  else => :left_to_right
}

// The other tests follow the method, so this is what notices a tip that no longer gives it.
test "each tip gives the method that its students follow here" {
  number = each(1..=10)
  tip = missions[number - 1].tip
  expect tip.contains("bit 2 all four") == (method_of_tip(number) == :four_wires_on_bit_2)
  expect tip.contains("Work back from bit 8") == (method_of_tip(number) == :right_to_left)
}

// Every table that a student can make by wiring one more column. The plain model finds the clashes.
fn next_tables(rules: Rules, method: Method, columns: Table) -> List<Table> {
  wants_four = method == :four_wires_on_bit_2 and columns.size == 1
  fitting = List
    .filled_by(1 << rules.checks, column => column)
    .filter(column => not wants_four or column.count_ones() == 4)
    .map(column => if method == :right_to_left { [column] + columns } else { columns + [column] })
    .filter(longer => model.is_winner(rules, longer))

  fewest = fitting.map(longer => wire_count(longer)).min()
  fitting.filter(longer => wire_count(longer) == fewest)
}

fn wire_count(columns: Table) -> Int { columns.sum(column => column.count_ones()) }

fn student_wins(rules: Rules, method: Method, edit rng: random.Rng) -> Bool {
  var columns: Table = []
  while columns.size < rules.bits {
    columns = rng.choice(next_tables(rules, method, columns)) else return false
  }

  true
}

// Mission 9's tip is about a whole table, so it has its own test below.
test "most students who follow a tip win" {
  number = each(1, 2, 3, 4, 5, 6, 7, 8, 10)
  var rng = random.new(1), wins = 0
  for _ in 0..100 {
    if student_wins(missions[number - 1].rules, method_of_tip(number), edit rng) { wins += 1 }
  }

  expect wins > 50
}

test "every table that follows mission 8's tip wins, and none meets a dead end on the way" {
  mission = missions[7]
  var tables: List<Table> = [[]]
  for _ in 0..7 {
    dead_ends =
      tables.filter(columns => next_tables(mission.rules, method_of_tip(8), columns).is_empty())
    expect dead_ends.size == 0
    tables = tables.flat_map(columns => next_tables(mission.rules, method_of_tip(8), columns))
  }

  expect tables.size == 48
  expect tables.has(mission.solution().columns()[..7].map(column => Int(column)))
}

test "as mission 8's tip says, nothing fits bit 7 if every column is as cheap as it can be" {
  rules = missions[7].rules
  var tables: List<Table> = [[]]
  for _ in 0..6 {
    tables = tables.flat_map(columns => next_tables(rules, :left_to_right, columns))
  }

  expect tables.size == 24
    and tables.all(columns => next_tables(rules, :left_to_right, columns).is_empty())
}

test "mission 8's tip says how to avoid the dead end, and following it earns a star" {
  var player = Player.at(8)
  box = Part.tip_box.text(player.press("t"))
  expect box.contains(
    "If every column is as cheap as it can be, nothing fits bit 7. So give bit 1 one wire and bit 2 "
      + "all four. Then work from left to right, taking a cheapest column that doesn't clash. Each "
      + "new column uses up two sets of alarms: its own, and its difference from the column before."
  )

  expect box.contains("costs the mission's ★") and box.contains("s show a solution Esc close")

  _ = player.press(escape)
  expect player.wire("A, ABCD, C, D, B, AC, BC").contains("Wires: 12/12")
  expect player.press(enter + enter).contains("MISSION WON")
  expect player.press(escape).contains("★ won")
}

test "mission 8's solution follows its tip, and a table that ignores the tip can win too" {
  var player = Player.at(8)

  // Read downward, it's A, ABCD, B, C, D, AB, AD.
  expect Part.solution_box.text(player.press("ts"))
    .contains("A ● ● · · · ● ● B · ● ● · · ● · C · ● · ● · · · D · ● · · ● · ●")

  _ = player.press(escape)
  _ = player.wire("A, B, C, D, AC, BCD, AD")
  expect player.press(enter + enter).contains("MISSION WON")
  expect player.press(escape).contains("☆ won with help")
}

test "mission 9's tip says how to order the columns" {
  expect Part.tip_box.text(screen_after("t", mission: 9)).contains(
    "The check bits already use A, B, A+B, B+C and so on. Give each data bit its own two checks "
      + "that aren't next to each other. Order matters: let no two neighbors share a check, not even "
      + "bit 5 and check bit A."
  )
}

// Every table that follows mission 9's tip, as the two checks that each bit is wired to.
fn tables_that_follow_tip_9() -> List<List<Text>> {
  pairs: List<Text> = ["AC", "AD", "AE", "BD", "BE", "CE"]
  var tables: List<List<Text>> = [[]]
  for _ in 0..5 {
    tables = tables.flat_map(columns => {
      neighbor = columns.last() else ""
      pairs
        .filter(pair => not columns.has(pair) and not pair.bytes.any(check => neighbor.has(check)))
        .map(pair => columns + [pair])
    })
  }

  tables.filter(columns => not columns[4].has('A'))
}

// The screen that ends this table's flight in mission 9.
fn ending_for(columns: [Text]) -> Text {
  var player = Player.at(9)
  expect player.wire(columns.join(", ")).contains("Wires: 10/12")
  Part.outcome.text(player.press(enter + enter))
}

test "six of the seven tables that follow mission 9's tip win" {
  tables = tables_that_follow_tip_9()
  winners = tables.filter(columns => ending_for(columns).contains("MISSION WON"))
  expect tables.size == 7 and winners.size == 6
  expect winners.has(["AC", "BD", "CE", "AD", "BE"])

  seventh: List<Text> = ["AE", "BD", "CE", "AD", "BE"]
  expect tables.has(seventh) and ending_for(seventh).contains("DESIGN REJECTED")
  expect ending_for(seventh)
    .contains("Alike: the double flip 1+2 and the double flip 4+5 both sound alarms A, B, D and E.")
}
