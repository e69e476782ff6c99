// A slow, plain version of the puzzle, for tests to compare the screens with. It's written from
// SPEC.md and NOTES.md, and calls none of the game's code, so that no slip can be in both.
import ../rules { Rules }

// Cells go by the names that the player sees, and a fault is the cells that it flips.
pub type Fault = List<Text>

// A wire joins a check, such as "A", to a data bit, such as "1".
pub data Model { rules: Rules, wires: Set<(Text, Text)> = Set() }

const bit_names: List<Text> = ["1", "2", "3", "4", "5", "6", "7", "8"]
const check_names: List<Text> = ["A", "B", "C", "D", "E"]

pub fn Model.bits(self) -> List<Text> { copy bit_names[..@rules.bits] }

pub fn Model.checks(self) -> List<Text> { copy check_names[..@rules.checks] }

pub fn Model.has_wire(self, check: Text, bit: Text) -> Bool { @wires.has((check, bit)) }

pub fn Model.wires_on(self, check: Text) -> Int { @bits().count(bit => @has_wire(check, bit)) }

// Does nothing if a new wire wouldn't fit.
pub fn Model.toggle(edit self, check: Text, bit: Text) {
  if @has_wire(check, bit) {
    _ = @wires.swap_remove((check, bit))
    return
  }

  if @rules.max_wires is some(limit) and @wires.size >= limit { return }
  if @rules.max_wires_per_check is some(limit) and @wires_on(check) >= limit { return }
  _ = @wires.add((check, bit))
}

pub fn Model.faults(self) -> List<Fault> {
  cells = if @rules.has_failing_checks { @bits() + @checks() } else { @bits() }
  var faults = List<Fault>()
  for cell in cells { faults.push([cell]) }
  if @rules.has_double_flips {
    for at in 0..cells.size - 1 { faults.push([cells[at], cells[at + 1]]) }
  }

  faults
}

// The checks that watch an odd number of these cells.
pub fn Model.alarms(self, cells: [Text]) -> List<Text> {
  @checks().filter(check => cells.count(cell => cell == check or @has_wire(check, cell)) % 2 == 1)
}

// The first other fault that sounds the same alarms.
pub fn Model.twin(self, fault: Fault) -> Fault? {
  @faults().first_where(other => other != fault and @alarms(other) == @alarms(fault))
}

pub fn Model.is_identified(self, fault: Fault) -> Bool {
  not @alarms(fault).is_empty() and @twin(fault) is none
}

// The sentence about the first fault that isn't identified, or none if the design wins.
pub fn Model.complaint(self) -> Text? {
  faults = @faults()
  fault = try faults.first_where(listed => not @is_identified(listed))
  if @alarms(fault).is_empty() { return "Missed: {describe(fault)} sounds no alarm." }
  twin = @twin(fault) else panic("a fault with alarms of its own is identified")
  "Alike: {describe(fault)} and {describe(twin)} both sound {in_words(@alarms(fault))}."
}

fn describe(fault: Fault) -> Text {
  match fault {
    [cell] if check_names.has(cell) => "a flip of check bit {cell}"
    [cell] => "a flip of bit {cell}"
    else => "the double flip {fault.join("+")}"
  }
}

pub fn in_words(alarms: [Text]) -> Text {
  match alarms.size {
    0 => "no alarm"
    1 => "alarm {alarms[0]}"
    else => "alarms {alarms[..alarms.size - 1].join(", ")} and {alarms[alarms.size - 1]}"
  }
}

// A wire as its bit and its check, each counted from 0.
type Wire = (Int, Int)

// Whether a table wins within its limits. A nudge tries a great many tables, so here each column is
// a number, with a binary digit for each check.
pub fn is_winner(rules: Rules, columns: [Int]) -> Bool {
  rows = List.filled_by(rules.checks, check => columns.sum(column => (column >> check) % 2))
  if rules.max_wires is some(limit) and rows.sum() > limit { return false }
  if rules.max_wires_per_check is some(limit) and rows.any(row => row > limit) { return false }

  var cells = copy columns
  if rules.has_failing_checks {
    cells.append(List.filled_by(rules.checks, check => 1 << check))
  }

  var alarms = copy cells
  if rules.has_double_flips {
    for at in 1..cells.size { alarms.push(cells[at - 1] ^ cells[at]) }
  }

  alarms.all(set => set != 0 and alarms.count(other => other == set) == 1)
}

// Every way to win by toggling just this many of the wires.
fn ways_to_win(
  rules: Rules,
  edit columns: List<Int>,
  wires: [Wire],
  count: Int,
) -> List<List<Wire>> {
  if count == 0 {
    return if is_winner(rules, columns) { [[]] } else { [] }
  }

  var ways = List<List<Wire>>()
  for at, (bit, check) in wires {
    columns[bit] ^= 1 << check
    for way in ways_to_win(rules, edit columns, wires[at + 1..], count - 1) {
      ways.push(way + [(bit, check)])
    }

    columns[bit] ^= 1 << check
  }

  ways
}

pub data Advice { count: Int, is_addition: Bool, bit: Int, check: Int }

// Tries every single change, then every two, and so on, so it's slow for a large table that's far
// from winning. Returns none if no other table wins.
pub fn Model.advice(self) -> Advice? {
  var wires = List<Wire>(), columns = List.filled(@rules.bits, 0)
  for bit, bit_name in @bits() {
    for check, check_name in @checks() {
      wires.push((bit, check))
      if @has_wire(check_name, bit_name) { columns[bit] += 1 << check }
    }
  }

  for count in 1..=wires.size {
    ways = ways_to_win(@rules, edit columns, wires, count)
    fewest = ways.map(way => column_count(way)).min() else continue
    differing = ways.filter(way => column_count(way) == fewest).flat_map(way => way)
    removals = differing.filter(((bit, check)) => @has_wire(check_names[check], bit_names[bit]))
    (bit, check) = removals.min() else differing.min() else panic("a way has a wire")
    return Advice { count, is_addition: removals.is_empty(), bit, check }
  }

  none
}

fn column_count(way: [Wire]) -> Int { Set.of(way.map(wire => wire.0)).size }

// What happened to one word. Each stage of it is the cells that are set.
pub data Trip {
  stored: List<Text>,
  fault: Fault,
  struck: List<Text>,
  blamed: Fault?,
  repaired: List<Text>,
}

fn flipped(cells: [Text], fault: Fault) -> List<Text> {
  cells.filter(cell => not fault.has(cell)) + fault.filter(cell => not cells.has(cell))
}

// The faults take turns from the first, unless the design's flaw would then garble no letter.
pub fn Model.send(self, message: Str) -> List<Trip> {
  faults = @faults()
  trips = @send_from(0, message)
  flawed = faults.first_where(fault => not @is_identified(fault)) else return trips
  victim = if @alarms(flawed).is_empty() { flawed } else { @twin(flawed) else panic("it has one") }
  if @letters(trips.map(trip => if trip.fault == victim { trip.repaired } else { trip.stored }))
      != message.bytes {
    return trips
  }

  @send_from(faults.find(victim) else panic("it's listed"), message)
}

fn Model.send_from(self, first: Int, message: Str) -> List<Trip> {
  digits = message.bytes.map(letter => Int(letter).to_radix(2, 8)).join("")
  faults = @faults()
  var trips = List<Trip>()
  for word in digits.bytes.chunks(@rules.bits) {
    var stored = List<Text>()
    for at, digit in word {
      if digit == '1' { stored.push(bit_names[at]) }
    }

    stored.append(@alarms(stored))
    fault = faults[(first + trips.size) % faults.size]
    struck = flipped(stored, fault)
    alarms = @alarms(struck)
    blamed = faults.first_where(listed => not alarms.is_empty() and @alarms(listed) == alarms)
    trips.push(Trip { stored, fault, struck, blamed, repaired: flipped(struck, blamed else []) })
  }

  trips
}

// The whole letters in these words.
pub fn Model.letters(self, words: [List<Text>]) -> List<u8> {
  var letters = List<u8>(), digits = ""
  for word in words {
    for bit in @bits() {
      digits.add(if word.has(bit) { "1" } else { "0" })
      if digits.size < 8 { continue }
      letters.push(u8(digits.parse_digits(2) else panic("they're binary digits")))
      digits.clear()
    }
  }

  letters
}
