import ./memory { Bit, max_bits }

fn slot(check: Check, bit: Bit) -> Slot { Slot { check, bit } }

test "a wire past the total limit is refused until another is removed" {
  var design = Design.new(Rules { bits: 3, checks: 2, max_wires: 2 })
  design.toggle(slot(0, 0))
  design.toggle(slot(1, 2))
  expect design.toggle(slot(0, 1)) fails :out_of_wire

  design.toggle(slot(0, 0))
  design.toggle(slot(0, 1))
  expect design.wire_count() == 2 and design.has_wire(slot(0, 1))
}

test "a full check takes no more wires, but another check does" {
  var design = Design.new(Rules { bits: 3, checks: 2, max_wires_per_check: 1 })
  design.toggle(slot(0, 0))
  expect design.toggle(slot(0, 1)) fails :check_is_full
  expect design.toggle(slot(1, 1)) succeeds
}

test "with no limit, the largest table can be filled" {
  var design = Design.new(Rules { bits: max_bits, checks: max_checks })
  for check in 0..max_checks {
    for bit in 0..max_bits { design.toggle(slot(check, bit)) }
  }

  expect design.wire_count() == 40
}

test "a design agrees with a plain set of wires" (slots: List<Slot>) {
  var design = Design.new(Rules { bits: 8, checks: 5, max_wires: 5, max_wires_per_check: 2 })
  var wires = Set<Slot>()
  for toggled in slots {
    design.toggle(toggled) catch _ {}
    if wires.has(toggled) {
      _ = wires.swap_remove(toggled)
    } else if wires.size < 5 and wires.count(wire => wire.check == toggled.check) < 2 {
      _ = wires.add(toggled)
    }

    expect design.wire_count() == wires.size and wires.all(wire => design.has_wire(wire))
  }
}

test "two watched flips cancel out, and a check bit sounds only its own alarm" {
  var design = Design.new(Rules { bits: 3, checks: 2 })
  for wire in [slot(0, 0), slot(0, 1), slot(1, 1)] { design.toggle(wire) }
  expect design.alarms(0b001) == 0b01
  expect design.alarms(0b010) == 0b11
  expect design.alarms(0b011) == 0b10
  expect design.alarms(0b100) == 0
  expect design.alarms(Cell.check_bit(1).mask()) == 0b10
}
