// The tables that tests wire. A table is written as its columns from bit 1 on, so "A, -, BC" wires
// bit 1 to check A, bit 2 to nothing, and bit 3 to checks B and C.
import ../design { Design }
import ../missions { missions }
import ../rules { Rules, Slot }
import ./model { Model }

pub type MissionNumber = Int where 1 <= it <= 10

const check_letters = "ABCDE"

// The keys that toggle a table's wires a row at a time. They start and end in the top row.
pub fn keys_for(columns: Str) -> Text {
  last_letter = columns.bytes.filter(letter => check_letters.has(letter)).max() else return ""
  var rows = List<Text>()
  for check in 'A'..=last_letter {
    var row = ""
    for bit, column in columns.split(',').list() {
      if column.has(check) { row.add("{bit + 1}") }
    }

    rows.push(row)
  }

  rows.join("j") + "k".repeat(rows.size - 1)
}

// The keys for two tables of mission 1. The loser misses bit 3.
pub const winner = keys_for("A, B, AB")
pub const loser = keys_for("A, B")

// The table that has each wire for which `is_wired(check, bit)` is true, with both counted from 0.
pub fn columns_where(mission_number: Int, is_wired: fn(Int, Int) -> Bool) -> Text {
  rules = missions[mission_number - 1].rules
  var columns = List.filled(rules.bits, Text())
  for bit in 0..rules.bits {
    for check in 0..rules.checks {
      if is_wired(check, bit) { columns[bit].push(check_letters[check]) }
    }
  }

  columns.join(", ")
}

pub fn solution_of(mission_number: Int) -> Text {
  rows = missions[mission_number - 1].solution_picture.words().list()
  columns_where(mission_number, (check, bit) => rows[check][bit] == 'x')
}

// The same table in the plain model. This isn't in model.tests, which calls none of the game's
// code.
pub fn model_of(design: Design) -> Model {
  var model = Model { rules: design.rules }
  for check, check_name in model.checks() {
    for bit, bit_name in model.bits() {
      if design.has_wire(Slot { check, bit }) { model.toggle(check_name, bit_name) }
    }
  }

  model
}
