// These tests follow the missions' tips a column at a time, and judge the tables by the plain
// model.
import random
import ./missions { Mission, missions }
import ./support/model

// The columns that are wired so far, each with a binary digit for each check.
type Table = List<Int>

// Every table that a student can make by wiring one more column. They take a cheapest column that
// doesn't clash, and work from left to right, unless the tip says otherwise.
fn next_tables(mission: Mission, columns: Table) -> List<Table> {
  works_back = mission.tip.contains("Work back from bit 8")
  wants_four = mission.tip.contains("bit 2 all four") and columns.size == 1
  fitting = List
    .filled_by(1 << mission.rules.checks, column => column)
    .filter(column => not wants_four or column.count_ones() == 4)
    .map(column => if works_back { [column] + columns } else { columns + [column] })
    .filter(longer => model.is_winner(mission.rules, longer))

  fewest = fitting.map(longer => wire_count(longer)).min()
  fitting.filter(longer => wire_count(longer) == fewest)
}

fn wire_count(columns: Table) -> Int { columns.sum(column => column.count_ones()) }

fn student_wins(mission: Mission, edit rng: random.Rng) -> Bool {
  var columns: Table = []
  while columns.size < mission.rules.bits {
    columns = rng.choice(next_tables(mission, columns)) else return false
  }

  true
}

// Mission 9's tip is about a whole table, and view.tests tries every table that follows it.
test "most students who follow a tip win" {
  mission = missions[each(1, 2, 3, 4, 5, 6, 7, 8, 10) - 1]
  var rng = random.new(1), wins = 0
  for _ in 0..100 {
    if student_wins(mission, edit rng) { wins += 1 }
  }

  expect wins > 50
}

test "every table that follows mission 8's tip wins, and none meets a dead end on the way" {
  mission = missions[7]
  var tables: List<Table> = [[]]
  for _ in 0..7 {
    dead_ends = tables.filter(columns => next_tables(mission, columns).is_empty())
    expect dead_ends.size == 0
    tables = tables.flat_map(columns => next_tables(mission, columns))
  }

  expect tables.size == 48
  expect tables.has(mission.solution().columns()[..7].map(column => Int(column)))
}

test "as mission 8's tip says, nothing fits bit 7 if every column is as cheap as it can be" {
  mission = Mission { ..missions[7], tip: "" }
  var tables: List<Table> = [[]]
  for _ in 0..6 {
    tables = tables.flat_map(columns => next_tables(mission, columns))
  }

  expect tables.size == 24 and tables.all(columns => next_tables(mission, columns).is_empty())
}
