import ./missions { Mission, missions }
import ./rules { BitCount, Rules, Slot }
import ./support/tables { model_of }
import ./verdict

test "a message is cut into words and joined again" (message: Text, bits: BitCount) {
  flight = Flight.new(Design.new(Rules { bits, checks: 1 }), message)
  expect flight.letters(flight.passages.size, passage => passage.stored) == message.bytes
}

test "a design that misses bit 3 lets every third word through damaged" {
  flight = Flight.new(Design.from_picture(Rules { bits: 3, checks: 2 }, "x.. .x."), "AAA")

  // Words 3 and 6 end at the 9th and the 18th bit of the message.
  expect flight.received() == [0x41, 0xc1, 0x01]
  expect flight.garbled_count() == 2
}

test "a letter arrives only when all of its words have" {
  flight = Flight.new(missions[0].solution(), "HI")
  expect flight.letters(2, passage => passage.repaired) == ""
  expect flight.letters(3, passage => passage.repaired) == "H"
  expect flight.letters(6, passage => passage.repaired) == "HI"
}

test "each mission's message is long enough for every fault to strike a full word" {
  mission = missions[each(0..missions.size)]
  expect mission.message.size * 8 >= mission.rules.faults().size * mission.rules.bits
}

fn expect_flight_agrees_with_verdict(mission: Mission, design: Design) {
  has_survived = Flight.new(design, mission.message).received() == mission.message.bytes
  expect has_survived == (verdict.first_flaw(design) is none)
}

test "near each known solution, the message survives exactly when the design wins" {
  mission = missions[each(0..missions.size)]
  expect_flight_agrees_with_verdict(mission, mission.solution())
  for check in 0..mission.rules.checks {
    for bit in 0..mission.rules.bits {
      var design = mission.solution()
      design.toggle(Slot { check, bit }) catch _ { continue }
      expect_flight_agrees_with_verdict(mission, design)
    }
  }
}

test "for any wiring, the message survives exactly when the design wins" (slots: List<Slot>) {
  for mission in missions {
    var design = Design.new(mission.rules)
    for slot in slots {
      if mission.rules.has_slot(slot) {
        design.toggle(slot) catch _ {}
      }
    }

    expect_flight_agrees_with_verdict(mission, design)
  }
}

// The faults that strike a message in mission 2, whose words have 7 bits, and its garbled letters.
fn strikes(picture: Str, message: Str) -> (Text, Int) {
  flight = Flight.new(Design.from_picture(missions[1].rules, picture), message)
  (flight.passages.map(passage => passage.fault.label()).join(" "), flight.garbled_count())
}

test strikes {
  // A winner, and a flaw that's met in time.
  "x.x.x.x .xx..xx ...xxxx", "Hi"     => ("1 2 3", 0)
  "x.x.x.x ..x..xx ...xxxx", "Hi"     => ("1 2 3", 1)
  // Bit 7 looks like bit 6, and the message ends before word 7.
  "x.x.x.. .xx..xx ...xxxx", "Hi"     => ("7 1 2", 1)
  // The message ends at bit 6 of word 7, which is enough for that flaw, but not if bit 7 is missed.
  "x.x.x.. .xx..xx ...xxxx", "Hello!" => ("1 2 3 4 5 6 7", 1)
  "x.x.x.. .xx..x. ...xxx.", "Hello!" => ("7 1 2 3 4 5 6", 1)
}

type ShortMessage = List<u8> where 1 <= it.size <= 26

test "however short a message is, it survives exactly when the design wins" (
  slots: List<Slot>,
  letters: ShortMessage,
) {
  message = letters.map(letter => "{Char(32 + letter % 95)}").join("")
  for mission in missions {
    var design = mission.solution()
    for slot in slots {
      if mission.rules.has_slot(slot) {
        design.toggle(slot) catch _ {}
      }
    }

    model = model_of(design)
    received = Flight.new(design, message).received()
    expect (received == message.bytes) == (model.complaint() is none)
    expect received == model.letters(model.send(message).map(trip => trip.repaired))
  }
}
