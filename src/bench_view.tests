// The wiring screen. Most of these tests compare all that it says about a design with the plain
// model.
import ./missions { missions }
import ./support/layout { Part, unwrapped }
import ./support/model { Advice, Model }
import ./support/player { Player, down, enter, escape, left, right, screen_after, up }
import ./support/tables { MissionNumber, keys_for, solution_of }

// The keys to draw from in any mission, of which those that toggle come most often. The model knows
// n too, but is too slow to nudge a large table that's far from winning.
const keys_without_nudges = "12345678 12345678 jjjkhluuc"

// The model's bench.
type Desk {
  model: Model,
  row: Int = 0,
  column: Int = 0,
  earlier: List<Model> = [],
  refusal: Text = "",
  // How often n has been pressed since the table last changed.
  asks: Int = 0,
  is_helped: Bool = false,
}

fn Desk.advice(self) -> Advice { @model.advice() else panic("every mission can be won") }

fn Desk.press(edit self, key: u8) {
  before = copy @model
  rules = before.rules
  if key is '1'..='8' and key - '1' >= rules.bits { return }

  @refusal = ""
  match key {
    'j' => @row = (@row + 1) % rules.checks
    'k' => @row = (@row + rules.checks - 1) % rules.checks
    'l' => @column = (@column + 1) % rules.bits
    'h' => @column = (@column + rules.bits - 1) % rules.bits
    'c' => @model = Model { rules }
    'u' => {
      if @earlier.pop() is some(model) { (@model, @asks) = (model, 0) }
      return
    }
    'n' => {
      @asks += 1
      if @asks > 1 and @model.complaint() is not none {
        advice = @advice()
        (@row, @column) = (advice.check, advice.bit)
        @is_helped = true
      }
    }
    else => {
      if key != ' ' { @column = key - '1' }
      @model.toggle(before.checks()[@row], before.bits()[@column])
      if @model == before { @refusal = why_refused(before) }
    }
  }

  if @model != before {
    @earlier.push(before)
    @asks = 0
  }
}

// What follows the sentence on the table's flaw.
fn Desk.last_line(self) -> Text {
  if not @refusal.is_empty() or @asks == 0 { return @refusal }
  if @model.complaint() is none { return "This table already wins." }

  advice = @advice()
  count = if advice.count == 1 { "1 change" } else { "{advice.count} changes" }
  bit = @model.bits()[advice.bit]
  price = if @is_helped { "" } else { " (n again: the wire, for a ☆)" }
  if @asks == 1 { return "{count} from a win. Look at bit {bit}.{price}" }

  action = if advice.is_addition { "Add a wire" } else { "Remove the wire" }
  "{count} from a win. {action} from check {@model.checks()[advice.check]} to bit {bit}."
}

fn why_refused(model: Model) -> Str {
  if model.rules.max_wires == model.wires.size {
    "You're out of wire. Remove one before you add another."
  } else {
    "That check can't take another wire. Remove one from its row first."
  }
}

fn Desk.table_rows(self) -> List<Text> {
  var rows: List<Text> = ["bit {@model.bits().join(" ")}"]
  for row, check in @model.checks() {
    var text = copy check
    for column, bit in @model.bits() {
      mark = if @model.has_wire(check, bit) { "●" } else { "·" }
      text.add(if (row, column) == (@row, @column) { " [{mark}]" } else { " {mark}" })
    }

    if @model.rules.max_wires_per_check is some(limit) {
      text.add(" {@model.wires_on(check)}/{limit}")
    }

    rows.push(text)
  }

  used = @model.wires.size
  rows.grow_to(7, "")
  rows.push(match @model.rules.max_wires {
    none => "Wires: {used}"
    some(limit) => "Wires: {used}/{limit} {"■".repeat(used)}{"·".repeat(limit - used)}"
  })

  rows
}

// The faults run down the screen, seven to a column.
fn fault_rows(model: Model) -> List<Text> {
  var rows = List.filled(7, List<Text>())
  for position, fault in model.faults() {
    alarms = model.alarms(fault)
    lamps = model.checks().map(check => if alarms.has(check) { "{check}" } else { "·" })
    outcome = match model.twin(fault) {
      _ if alarms.is_empty() => "missed"
      some(twin) => "= {twin.join("+")}"
      none => "ok"
    }

    rows[position % 7].push("{fault.join("+")} {lamps.join("")} {outcome}")
  }

  rows.map(entries => entries.join(" "))
}

fn expect_screen(screen: Str, desk: Desk) {
  expect Part.wiring_panel.rows(screen) == desk.table_rows()

  faults = desk.model.faults()
  identified = faults.count(fault => desk.model.is_identified(fault))
  expect Part.fault_title.text(screen).contains(": {identified} of {faults.size} identified")
  expect Part.fault_list.rows(screen) == fault_rows(desk.model)

  status = desk.model.complaint() else "Every fault has its own alarms. Press Enter to launch."
  expect Part.status.text(screen) == unwrapped([status, desk.last_line()])
}

// Presses `setup` all at once, and then compares the screen after each of `steps`.
fn expect_agreement(mission_number: Int, setup: Str, steps: [u8]) {
  var player = Player.at(mission_number)
  var desk = Desk { model: Model { rules: missions[mission_number - 1].rules } }
  for key in setup.bytes { desk.press(key) }
  expect_screen(player.press(setup), desk)
  for key in steps {
    desk.press(key)
    expect_screen(player.press("{Char(key)}"), desk)
  }
}

test "the screen is true at each step from an empty table to the known solution" {
  number = each(1..=10)

  // The last two keys wrap around, upward and then downward.
  expect_agreement(number, "", keys_for(solution_of(number)) + "kj")
}

type Choices = List<u8> where it.size <= 40

test "the screen is true after any keys" (
  number: MissionNumber,
  starts_solved: Bool,
  choices: Choices,
) {
  setup = if starts_solved { keys_for(solution_of(number)) } else { "" }
  steps = choices.map(choice => keys_without_nudges[choice % keys_without_nudges.size])
  expect_agreement(number, setup, steps)
}

// The model is only quick enough for any table in the two smallest missions.
test "the screen is true after any keys and nudges" (is_first: Bool, choices: Choices) {
  with_nudges = "1234 jkhluuc nnnnnn"
  steps = choices.map(choice => with_nudges[choice % with_nudges.size])
  expect_agreement(if is_first { 1 } else { 3 }, "", steps)
}

test "in every mission, the screen is true while nudges mend a spoiled solution" {
  number = each(1..=10)
  expect_agreement(number, keys_for(solution_of(number)), "nn1j2nlnjn nn3n nn nn")
}

test "a refusal is explained until the next key that does something" {
  (number, setup) = each((4, "12345678j1234"), (7, "12"), (9, "123j123j123j123"))
  expect_agreement(number, setup, "5{each("1", "5", "8", " ", "j", "u", "c")}")
}

test "the arrows move as h, j, k and l do" {
  (arrow, letter) = each((left, "h"), (down, "j"), (up, "k"), (right, "l"))
  var by_arrow = Player.at(10), by_letter = Player.at(10)
  expect by_arrow.press(arrow) == by_letter.press(letter)
}

test "a check bit lights its own lamp, and a twin that's a double flip is named in full" {
  var player = Player.at(9)
  screen = player.wire("AB, ABC, A")
  expect screen.contains("B   ·B··· ok") and screen.contains("5+A A···· = 3")
  expect screen.contains("C   ··C·· = 1+2") and screen.contains("1   AB··· = A+B")
}

test "a flaw that takes two rows leaves room for a refusal" {
  var player = Player.at(10)
  _ = player.wire("ABCDE, ABC, DE")
  screen = player.press("5678")
  expect Part.status.text(screen)
    == "Alike: a flip of bit 1 and the double flip 2+3 both sound alarms A, B, C, D and E. "
      + "That check can't take another wire. Remove one from its row first."
}

test "ok is green, missed is red, and the faults that the cursor's bit is in stand out" {
  var player = Player.at(6)
  rows = Part.fault_list.rows(player.wire("A, B, B"))
  expect rows[..3] == ["1 A··· ok 3+4 ·B·· = 2", "2 ·B·· = 3 4+5 ···· missed", "3 ·B·· = 2"]

  frame = player.frame()
  expect Part.fault_list.styled(frame, style => style.color == :green)[..3] == ["ok", "", ""]
  expect Part.fault_list.styled(frame, style => style.color == :red)[..3] == ["", "missed", ""]
  expect Part.fault_list.styled(frame, style => style.reverse)
    == ["3+4", "", "3", "", "", "", "2+3"]
}

test "the key bar has every key" {
  var player = Player.at(1)
  expect Part.key_bar.text(player.press(""))
    == "←↑↓→ move Space wire Enter launch u undo c clear n nudge t tip ? help Esc menu"
}

test "each toggle shows which faults are missed or look alike" {
  var player = Player.at(1)
  expect player.press("").contains("Missed: a flip of bit 1 sounds no alarm.")

  alike = player.press(" {right} ")
  expect alike.contains("1   A· = 2") and alike.contains("2   A· = 1")
  expect alike.contains("3   ·· missed") and alike.contains("0 of 3 identified")
  expect alike.contains("Alike: a flip of bit 1 and a flip of bit 2 both sound alarm A.")

  solved = player.press("{down} 3")
  expect solved.contains("2   AB ok") and solved.contains("Every fault has its own alarms.")
}

test "hjkl move the cursor, c clears and u undoes" {
  expect screen_after("jll hk ").contains(" A   · [●] · ")
  expect screen_after("123c").contains("Wires: 0")
  expect screen_after("123cu").contains("Wires: 3")
}

test "each mission keeps its own undo steps" {
  var player = Player.at(1)
  expect player.press("12{escape}j{enter}567u").contains("Wires: 2")
  expect player.press("{escape}k{enter}u").contains("Wires: 1")
}

test "every mission's screen shows all of its faults, with nothing cut off" {
  number = each(1..=10)
  var player = Player.at(number)
  screen = player.press("")
  expect not screen.contains("…")
  for fault in player.app.mission().rules.faults() {
    expect screen.contains(" {fault.label().pad_end(3)} ")
  }
}
