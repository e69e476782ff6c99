// The flight's screen. Most of these tests compare all that it says with the plain model.
import ./missions { missions }
import ./support/layout { Part }
import ./support/model { Model, Trip, in_words }
import ./support/player { Player, backspace, enter, escape, greeting, left, right }
import ./support/tables { MissionNumber, columns_where, keys_for, solution_of, winner }

// A launch, in the game and in the model.
type Launch { player: Player, model: Model, message: Text, trips: List<Trip> }

// Toggles the wires of each table in turn, and launches the result.
fn Launch.new(mission_number: Int, tables: [Text], own_message: Str = "") -> Launch {
  mission = missions[mission_number - 1]
  var player = Player.at(mission_number), model = Model { rules: mission.rules }
  for columns in tables {
    _ = player.wire(columns)
    for check in model.checks() {
      for bit, column in columns.split(',').list() {
        if column.contains(check) { model.toggle(check, model.bits()[bit]) }
      }
    }
  }

  message = if own_message.is_blank() { mission.message } else { own_message.trim() }
  if not own_message.is_empty() { _ = player.press("m{own_message}{enter}") }
  _ = player.press(enter)
  Launch { player, model, message, trips: model.send(message) }
}

// A row of the message's panel, in which the position of each letter matters.
fn expect_letters(screen: Str, part: Part, title: Str, letters: Str) {
  row = part.lines(screen)[0]
  expect row.trim_suffix("│").trim_end() == "│ {title.pad_end(10)}{letters}".trim_end()
}

fn as_shown(letters: [u8]) -> Text {
  letters.map(letter => if 32 <= letter < 127 { "{Char(letter)}" } else { "▒" }).join("")
}

// Checks the message once this many words have arrived, and returns how many letters are wrong.
fn Launch.expect_message(self, screen: Str, arrived: Int) -> Int {
  trips = @trips[..arrived]
  received = @model.letters(trips.map(trip => trip.repaired))
  marks = List.filled_by(received.size, at => if received[at] == @message[at] { " " } else { "^" })
  expect_letters(screen, :stored_message, "Stored", @message)
  expect_letters(
    screen,
    :struck_message,
    "Struck",
    as_shown(@model.letters(trips.map(trip => trip.struck))),
  )
  expect_letters(screen, :received_message, "Received", as_shown(received))
  expect_letters(screen, :garble_marks, "", marks.join(""))

  var beam = List<Text>()
  for trip in trips {
    for bit in @model.bits() {
      was_set = trip.stored.has(bit)
      beam.push(if trip.repaired.has(bit) != was_set { "!" } else { "{Int(was_set)}" })
    }
  }

  expect Part.beam.text(screen).contains(" {beam.reversed().first_items(52).join("")} ")
  marks.count(mark => mark == "^")
}

fn digits_of(word: [Text], cells: [Text]) -> Text {
  cells.map(cell => if word.has(cell) { "1" } else { "0" }).join(" ")
}

// Checks the word that's on view, and returns its position.
fn Launch.expect_word(self, screen: Str) -> Int {
  title = Part.word_title.text(screen).words().list()
  number = title[2].to_int() else panic("the word's panel has no number")
  expect title[4] == "{@trips.size}"

  trip = @trips[number - 1]
  cells = @model.bits() + @model.checks()
  strike = "fault {trip.fault.join("+")} sounds {in_words(@model.alarms(trip.fault))}"
  repair = match trip.blamed {
    none => "nothing is noticed, so the damage stays"
    some(blamed) if blamed == trip.fault => "fault {blamed.join("+")} is blamed, and undone"
    some(blamed) => "fault {blamed.join("+")} is blamed by mistake"
  }

  expect Part.word_cells.text(screen) == cells.join(" ")
  expect Part.word_stages.rows(screen) == [
    "Stored {digits_of(trip.stored, cells)}",
    "Struck {digits_of(trip.struck, cells)} {strike}",
    "Repaired {digits_of(trip.repaired, cells)} {repair}",
  ]

  number - 1
}

// At a flight's end, what's wrong is red and what's right is green, and the wrong bits stand out.
fn Launch.expect_styles(edit self, on_view: Int) {
  var wrong_letters = List<u8>(), right_letters = List<u8>()
  for at, letter in @model.letters(@trips.map(trip => trip.repaired)) {
    if letter == @message[at] { right_letters.push(letter) } else { wrong_letters.push(letter) }
  }

  frame = @player.frame()
  red_letters = Part.received_message.styled(frame, style => style.color == :red)[0]
  green_letters = Part.received_message.styled(frame, style => style.color == :green)[0]
  expect red_letters == as_shown(wrong_letters).replace(" ", "")
  expect green_letters == as_shown(right_letters).replace(" ", "")

  red_verdict = Part.outcome.styled(frame, style => style.color == :red)[0]
  green_verdict = Part.outcome.styled(frame, style => style.color == :green)[0]
  expect red_verdict.is_empty() == wrong_letters.is_empty()
  expect green_verdict.is_empty() != wrong_letters.is_empty()

  trip = @trips[on_view]
  standing_out = Part.word_stages.styled(frame, style => style.reverse)
  for row, word in [trip.stored, trip.struck, trip.repaired] {
    cells =
      (@model.bits() + @model.checks()).filter(cell => word.has(cell) != trip.stored.has(cell))
    expect standing_out[row] == digits_of(word, cells).replace(" ", "")
  }
}

// Checks the screen that ends a flight, and where Enter leads from there.
fn Launch.expect_ending(edit self, screen: Str, mission_number: Int) {
  garbled = @expect_message(screen, @trips.size)
  on_view = @expect_word(screen)
  @expect_styles(on_view)
  said = Part.outcome.text(screen)
  next_word = @player.press(right)
  expect @expect_word(next_word) == (on_view + 1) % @trips.size

  next_screen = @player.press(enter)
  if @model.complaint() is some(complaint) {
    letters = if garbled == 1 { "1 letter" } else { "{garbled} letters" }
    expect said == "DESIGN REJECTED. The message arrived with {letters} garbled. {complaint}"
    expect garbled > 0 and @player.app.won_count() == 0
    expect next_screen.contains("Mission {mission_number}:") and not next_screen.contains("★")

    // The word on view was ruined, by the fault that the sentence names last.
    trip = @trips[on_view]
    expect @model.bits().any(bit => trip.repaired.has(bit) != trip.stored.has(bit))
    expect ["sounds", "both"].any(verb => complaint.contains(" {trip.fault.join("+")} {verb}"))
  } else {
    repairs = if @trips.size == 1 {
      "the only word, and your checks repaired it"
    } else {
      "all {@trips.size} words, and your checks repaired every one"
    }

    expect said == "MISSION WON. The message survived. Radiation struck {repairs}."
    expect garbled == 0 and @player.app.won_count() == 1
    expect next_screen.contains(
      if mission_number == 10 { "1 of 10 won" } else { "Mission {mission_number + 1}:" }
    )
  }
}

fn expect_true_ending(mission_number: Int, tables: [Text], own_message: Str = "") {
  var launch = Launch.new(mission_number, tables, own_message)
  screen = launch.player.press(enter)

  // A flight of one word has ended by itself, so its verdict gets half a second.
  if launch.trips.size == 1 { launch.player.session.advance(501ms) }
  launch.expect_ending(screen, mission_number)
}

test "the ending is true for an empty table, a full one, the solution and a near miss" {
  number = each(1..=10)
  solution = solution_of(number)
  expect_true_ending(number, [])
  expect_true_ending(number, [columns_where(number, (_, _) => true)])
  expect_true_ending(number, [solution])
  expect_true_ending(number, [solution, columns_where(number, (row, column) => row + column == 0)])
}

test "the ending is true for any design" (
  number: MissionNumber,
  starts_solved: Bool,
  toggled: [u8; 5],
) {
  start = if starts_solved { solution_of(number) } else { "" }
  changes = columns_where(number, (row, column) => (Int(toggled[row]) >> column) % 2 == 1)
  expect_true_ending(number, [start, changes])
}

test "the ending is true for the shortest and the longest messages, with a slip in each column" {
  number = each(1..=10)
  rules = missions[number - 1].rules
  solution = solution_of(number)
  message = each("!", "Hi", "a  ~".repeat(15))
  expect_true_ending(number, [solution], message)
  for bit in 0..rules.bits {
    slip = columns_where(number, (row, column) => (row, column) == (bit % rules.checks, bit))
    expect_true_ending(number, [solution, slip], message)
  }
}

type Letters = List<u8> where it.size <= 60

test "the ending is true for any message and any design" (
  number: MissionNumber,
  starts_solved: Bool,
  toggled: [u8; 5],
  letters: Letters,
) {
  start = if starts_solved { solution_of(number) } else { "" }
  changes = columns_where(number, (row, column) => (Int(toggled[row]) >> column) % 2 == 1)
  message = letters.map(letter => "{Char(32 + letter % 95)}").join("")
  expect_true_ending(number, [start, changes], message)
}

test "the screen is true as each word arrives, and the verdict waits for the last" {
  (number, columns) = each((1, "A, B, A"), (9, "AB, ABC, A"))
  var launch = Launch.new(number, [columns])
  var screen = launch.player.press("")
  for arrived in 1..launch.trips.size {
    _ = launch.expect_message(screen, arrived)
    expect launch.expect_word(screen) == arrived - 1
    expect Part.outcome.text(screen) == ""

    wait = launch.player.session.next_timeout() else panic("the flight has stopped")
    launch.player.session.advance(wait)
    screen = launch.player.press("")
  }

  // Enter doesn't lead on until the verdict has had its half second.
  launch.player.session.advance(501ms)
  launch.expect_ending(screen, number)
}

test "each key steps through the words in its own direction, and wraps around" {
  (key, position) = each((left, 42), ("h", 42), (right, 1), ("l", 1))

  // An empty table's flight ends on the first of its 43 words.
  var launch = Launch.new(1, [])
  screen = launch.player.press(enter + key)
  expect launch.expect_word(screen) == position
}

test "a rejection counts the garbled letters" {
  var player = Player.at(1)
  _ = player.wire("A, B")
  screen = player.press(enter + enter)

  // Words 3, 6, 9 and so on to 42 each end in a different letter.
  expect screen.contains("The message arrived with 14 letters garbled.")
}

test "the longest note on a word isn't cut off" {
  // In the widest table, the double flip 4+5 sounds all five alarms. It strikes word 17.
  var launch = Launch.new(10, ["-, -, -, AB, CDE"])
  var screen = launch.player.press(enter)
  while launch.expect_word(screen) != 16 { screen = launch.player.press(right) }
  expect screen.contains("fault 4+5 sounds alarms A, B, C, D and E")
}

fn expect_arrival(screen: Str, message: Str, word_count: Int) {
  expect_letters(screen, :stored_message, "Stored", message)
  expect_letters(screen, :received_message, "Received", message)
  expect screen.contains("MISSION WON") and screen.contains("struck all {word_count} words")
  expect not screen.contains("…")
}

test "a student's own message flies, and costs no star" {
  var player = Player.at(1)
  bench = player.wire("A, B, AB")
  expect player.press("m{greeting}").contains("29/60")
  expect player.press(enter) == bench
  expect_arrival(player.press(enter + enter), greeting, 78)
  expect player.press(escape).contains("★ won")
}

test "the message goes on to other missions, where a rejected design garbles it" {
  var player = Player.at(1)
  _ = player.press("m{greeting}{enter}{escape}j{enter}")
  _ = player.wire("A, B, AB, C, AC, BC, BC")
  rejected = player.press(enter + enter)
  expect rejected.contains("DESIGN REJECTED. The message arrived with 5 letters garbled.")
  expect_letters(rejected, :received_message, "Received", "Hello-▒Mom! ▒'m in@orbit▒now.")
  expect_arrival(player.press("{enter}7{enter}{enter}"), greeting, 34)
}

test "the longest message arrives whole in the widest table" {
  var player = Player.at(10)
  _ = player.wire("ABC, AD, CE, ABD, AE, BD, AC, BE")
  expect player.press("mé" + "0123456789".repeat(7)).contains("60/60")
  expect_arrival(player.press(enter.repeat(3)), "0123456789".repeat(6), 60)
}

test "a blank message brings back the mission's own, and a draft that's dropped doesn't" {
  var player = Player.at(1)
  _ = player.wire("A, B, AB")
  _ = player.press("m{greeting}{enter}m{backspace.repeat(29)} ")
  (key, message, word_count) = each((enter, "HELLO FROM ORBIT", 43), (escape, greeting, 78))
  expect_arrival(player.press(key + enter + enter), message, word_count)
}

test "a flight plays by itself, and a winning design's message survives" {
  var player = Player.at(1)
  start = player.press(winner + enter)
  expect start.contains("Word 1 of 43") and not start.contains("WON")

  end = player.watch_for(5s)
  expect end.contains("Received  HELLO FROM ORBIT") and end.contains("MISSION WON")
  expect player.press(escape).contains("★ won")
}

test "a rejection shows the garbled message, the flaw, and a word that it ruined" {
  var player = Player.at(1)
  alike = player.press(keys_for("A, B, A") + enter + enter)
  expect alike.contains("DESIGN REJECTED") and not alike.contains("Received  HELLO FROM ORBIT")
  expect alike.contains("Alike: a flip of bit 1 and a flip of bit 3 both sound alarm A.")
  expect alike.contains("fault 3 sounds alarm A") and alike.contains("fault 1 is blamed by mistake")
  expect player.press("h").contains("fault 2 is blamed, and undone")

  missed = player.press("{enter}3{enter}{enter}")
  expect missed.contains("Mission 1:")
    and missed.contains("Missed: a flip of bit 3 sounds no alarm.")
  expect missed.contains("nothing is noticed") and player.app.won_count() == 0
}
