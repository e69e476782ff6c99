// These tests compare all that the wiring screen says about a design with the plain model.
import ./missions { missions }
import ./model { Model }
import ./player { Player, down, keys_for, left, right, rows_of, unwrapped, up }

// The keys that the model knows. Those that toggle come most often.
const keys = "12345678 12345678 jjjkhluuc"

// The model's bench.
type Desk {
  model: Model,
  row: Int = 0,
  column: Int = 0,
  earlier: List<Model> = [],
  refusal: Text = "",
}

fn Desk.press(edit self, key: u8) {
  before = copy @model
  rules = before.rules
  if key is '1'..='8' and key - '1' >= rules.bits { return }

  @refusal = ""
  match key {
    'j' => @row = (@row + 1) % rules.checks
    'k' => @row = (@row + rules.checks - 1) % rules.checks
    'l' => @column = (@column + 1) % rules.bits
    'h' => @column = (@column + rules.bits - 1) % rules.bits
    'c' => @model = Model { rules }
    'u' => {
      if @earlier.pop() is some(model) { @model = model }
      return
    }
    else => {
      if key != ' ' { @column = key - '1' }
      @model.toggle(before.checks()[@row], before.bits()[@column])
      if @model == before { @refusal = why_refused(before) }
    }
  }

  if @model != before { @earlier.push(before) }
}

fn why_refused(model: Model) -> Str {
  if model.rules.max_wires == model.wires.size {
    "You're out of wire. Remove one before you add another."
  } else {
    "That check can't take another wire. Remove one from its row first."
  }
}

fn Desk.table_rows(self) -> List<Text> {
  var rows: List<Text> = ["bit {@model.bits().join(" ")}"]
  for row, check in @model.checks() {
    var text = copy check
    for column, bit in @model.bits() {
      mark = if @model.has_wire(check, bit) { "●" } else { "·" }
      text.add(if (row, column) == (@row, @column) { " [{mark}]" } else { " {mark}" })
    }

    if @model.rules.max_wires_per_check is some(limit) {
      text.add(" {@model.wires_on(check)}/{limit}")
    }

    rows.push(text)
  }

  used = @model.wires.size
  rows.grow_to(7, "")
  rows.push(match @model.rules.max_wires {
    none => "Wires: {used}"
    some(limit) => "Wires: {used}/{limit} {"■".repeat(used)}{"·".repeat(limit - used)}"
  })

  rows
}

// The faults run down the screen, seven to a column.
fn fault_rows(model: Model) -> List<Text> {
  var rows = List.filled(7, List<Text>())
  for position, fault in model.faults() {
    alarms = model.alarms(fault)
    lamps = model.checks().map(check => if alarms.has(check) { "{check}" } else { "·" })
    outcome = match model.twin(fault) {
      _ if alarms.is_empty() => "missed"
      some(twin) => "= {twin.join("+")}"
      none => "ok"
    }

    rows[position % 7].push("{fault.join("+")} {lamps.join("")} {outcome}")
  }

  rows.map(entries => entries.join(" "))
}

fn expect_screen(screen: Str, desk: Desk) {
  // The briefing is to the right of the table.
  table_panel = screen.lines()[2..10].map(row => row.cut_text("││").0).join("\n")
  expect rows_of(table_panel) == desk.table_rows()

  rows = rows_of(screen)
  faults = desk.model.faults()
  identified = faults.count(fault => desk.model.is_identified(fault))
  expect rows[11].contains(": {identified} of {faults.size} identified")
  expect rows[12..19] == fault_rows(desk.model)

  status = desk.model.complaint() else "Every fault has its own alarms. Press Enter to launch."
  expect unwrapped(rows[20..23]) == unwrapped([status, desk.refusal])
}

// Presses `setup` all at once, and then compares the screen after each of `steps`.
fn expect_agreement(mission_number: Int, setup: Str, steps: [u8]) {
  var player = Player.at(mission_number)
  var desk = Desk { model: Model { rules: missions[mission_number - 1].rules } }
  for key in setup.bytes { desk.press(key) }
  expect_screen(player.press(setup), desk)
  for key in steps {
    desk.press(key)
    expect_screen(player.press("{Char(key)}"), desk)
  }
}

test "the screen is true at each step from an empty table to the known solution" {
  number = each(1..=10)
  expect_agreement(number, "", keys_for(missions[number - 1].solution_picture))
}

type MissionNumber = Int where 1 <= it <= 10
type Choices = List<u8> where it.size <= 40

test "the screen is true after any keys" (
  number: MissionNumber,
  starts_solved: Bool,
  choices: Choices,
) {
  setup = if starts_solved { keys_for(missions[number - 1].solution_picture) } else { "" }
  expect_agreement(number, setup, choices.map(choice => keys[choice % keys.size]))
}

test "a refusal is explained until the next key that does something" {
  (number, setup) = each((4, "12345678j1234"), (7, "12"), (9, "123j123j123j123"))
  expect_agreement(number, setup, "5{each("1", "5", "8", " ", "j", "u", "c")}")
}

test "the arrows move as h, j, k and l do" {
  (arrow, letter) = each((left, "h"), (down, "j"), (up, "k"), (right, "l"))
  var by_arrow = Player.at(10), by_letter = Player.at(10)
  expect by_arrow.press(arrow) == by_letter.press(letter)
}

test "a check bit lights its own lamp, and a twin that's a double flip is named in full" {
  var player = Player.at(9)
  screen = player.press("123j12j2")
  expect screen.contains("B   ·B··· ok") and screen.contains("5+A A···· = 3")
  expect screen.contains("C   ··C·· = 1+2") and screen.contains("1   AB··· = A+B")
}

test "a flaw that takes two rows leaves room for a refusal" {
  var player = Player.at(10)
  screen = player.press("j12j12j13j13j125678")
  expect unwrapped(rows_of(screen)[20..23])
    == "Alike: a flip of bit 1 and the double flip 2+3 both sound alarms A, B, C, D and E. "
      + "That check can't take another wire. Remove one from its row first."
}

test "ok is green, missed is red, and the faults that the cursor's bit is in stand out" {
  var player = Player.at(6)
  rows = rows_of(player.press("1j23"))
  expect rows[12..15] == ["1 A··· ok 3+4 ·B·· = 2", "2 ·B·· = 3 4+5 ···· missed", "3 ·B·· = 2"]
  expect player.text_in(style => style.color == :green)[12..15] == ["ok", "", ""]
  expect player.text_in(style => style.color == :red)[12..15] == ["", "missed", ""]
  expect player.text_in(style => style.reverse)[12..19] == ["3+4", "", "3", "", "", "", "2+3"]
}
