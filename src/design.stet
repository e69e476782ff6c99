// The player's table of parity checks. A wire in the table makes a check watch a data bit.
part proofs/design

import ./memory { Cell, Check, Fault, Word, max_bits, max_checks }
import ./rules { Rules, Slot }

// A check's row has a 1 for each data bit that the check is wired to.
pub type Design { pub readonly rules: Rules, rows: [u8; max_checks] }
  // No wire lies outside the table.
  claim every check in 0..max_checks {
    if check < @rules.checks { (u16(@rows[check]) >> @rules.bits) == 0 } else { @rows[check] == 0 }
  }

  // The wiring limits are never passed.
  claim is_within(@rows.sum(row => row.count_ones()), @rules.max_wires)
  claim every row in @rows { is_within(row.count_ones(), @rules.max_wires_per_check) }

spec fn is_within(wires: Int, limit: Size?) -> Bool {
  if limit is some(most) { wires <= most } else { true }
}

pub fn Design.new(rules: Rules) -> Design { Design { rules, rows: [0; max_checks] } }

pub fn Design.has_wire(self, slot: Slot) -> Bool { (@rows[slot.check] & (u8(1) << slot.bit)) != 0 }

pub fn Design.wires_on(self, check: Check) -> Int { @rows[check].count_ones() }

pub fn Design.wire_count(self) -> Int { @rows.sum(row => row.count_ones()) }

// A wire can always be removed, and can be added whenever it fits.
pub spec fn Design.can_toggle(self, slot: Slot) -> Bool {
  @has_wire(slot)
    or is_within(@rows.sum(row => row.count_ones()) + 1, @rules.max_wires)
      and is_within(@rows[slot.check].count_ones() + 1, @rules.max_wires_per_check)
}

pub type Refusal = out_of_wire | check_is_full

// Adds a wire or removes it.
pub fn Design.toggle(edit self, slot: Slot) {
  require @rules.has_slot(slot)

  claim succeeds == (old self).can_toggle(slot)

  // A refusal names a limit that the wire would really pass.
  claim if fails Refusal.out_of_wire { not is_within(@wire_count() + 1, @rules.max_wires) }
  claim if fails Refusal.check_is_full {
    not is_within(@wires_on(slot.check) + 1, @rules.max_wires_per_check)
  }

  claim if succeeds { @has_wire(slot) != (old self).has_wire(slot) } else { self == old self }
  claim every other: Slot {
    other == slot or @has_wire(other) == (old self).has_wire(other)
  }

  claim @rules == old @rules

  if not @has_wire(slot) {
    if @rules.max_wires == @wire_count() { fail Refusal.out_of_wire }
    if @rules.max_wires_per_check == @wires_on(slot.check) { fail Refusal.check_is_full }
  }

  @rows[slot.check] ^= u8(1) << slot.bit
}

// Builds a design from a picture such as "x.x .xx", which has a word for each check and an x for
// each wire.
pub fn Design.from_picture(rules: Rules, picture: Str) -> Design {
  var design = Design.new(rules)
  for check, row in picture.words().list() {
    for bit, mark in row.bytes {
      if mark == 'x' { design.toggle(Slot { check, bit }) }
    }
  }

  design
}

// A check watches the data bits that it's wired to, and its own check bit.
pub fn Design.watches(self, check: Check, cell: Cell) -> Bool {
  match cell {
    :data_bit(bit) => @has_wire(Slot { check, bit })
    :check_bit(owner) => owner == check
  }
}

// A set of checks whose alarms are sounding, with a 1 for each.
pub type Alarms = u8 where it < 1 << max_checks

pub fn is_sounding(alarms: Alarms, check: Check) -> Bool { (alarms & (u8(1) << check)) != 0 }

// Whether an odd number of the cells that this check watches are set in the word.
pub fn Design.is_odd(self, check: Check, word: Word) -> Bool {
  watched = u16(@rows[check]) | Cell.check_bit(check).mask()
  (word & watched).count_ones() % 2 == 1
}

// Runs every check on a word.
pub fn Design.alarms(self, word: Word) -> Alarms {
  claim every check: Check { is_sounding(result, check) == @is_odd(check, word) }

  var alarms: Alarms = 0
  for check in 0..max_checks {
    if @is_odd(check, word) { alarms |= u8(1) << check }
  }

  alarms
}

// Whether the fault flips an odd number of the cells that the check watches.
pub spec fn trips(design: Design, fault: Fault, check: Check) -> Bool {
  match fault {
    :single(cell) => design.watches(check, cell)
    :double(first, second) => design.watches(check, first) != design.watches(check, second)
  }
}

pub fn Design.alarms_of(self, fault: Fault) -> Alarms {
  claim every check: Check { is_sounding(result, check) == trips(self, fault, check) }

  prove every check: Check { @is_odd(check, fault.flips()) == trips(self, fault, check) } by {
    parity_of_fault(self, fault, check)
  }

  @alarms(fault.flips())
}

// A table read downward. Each data bit's column is the alarms that a flip of it sounds.
pub type Columns = [Alarms; max_bits]

pub spec fn has_columns(design: Design, columns: Columns) -> Bool {
  every bit in 0..max_bits {
    every check in 0..max_checks {
      is_sounding(columns[bit], check) == design.has_wire(Slot { check, bit })
    }
  }
}

pub fn Design.columns(self) -> Columns {
  claim has_columns(self, result)

  var columns: Columns = [0; max_bits]
  for bit in 0..max_bits { columns[bit] = @alarms_of(:single(:data_bit(bit))) }
  columns
}

// Returns none if these columns don't fit the table or its wiring limits.
pub fn Design.from_columns(rules: Rules, columns: Columns) -> Design? {
  claim if result is some(built) { built.rules == rules and has_columns(built, columns) }
  claim if result is none {
    every whole: Design { not (whole.rules == rules and has_columns(whole, columns)) }
  }

  var design = Design.new(rules)
  for bit in 0..max_bits {
    for check in 0..max_checks {
      invariant design.rules == rules and every slot: Slot {
        design.has_wire(slot)
          == ((slot.bit, slot.check) < (bit, check) and is_sounding(columns[slot.bit], slot.check))
      }

      if not is_sounding(columns[bit], check) { continue }
      prove every whole: Design {
        if whole.rules == rules and has_columns(whole, columns) {
          rules.has_slot(Slot { check, bit }) and design.can_toggle(Slot { check, bit })
        }
      } by {
        a_missing_wire_fits(design, whole, Slot { check, bit })
      }

      if not rules.has_slot(Slot { check, bit }) { return none }
      design.toggle(Slot { check, bit }) catch _ { return none }
    }
  }

  design
}
