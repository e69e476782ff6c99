// The player's table of parity checks. A wire in the table makes a check watch a data bit.
import ./memory { Check, Word, max_checks }
import ./rules { Rules, Slot }

// A check's row has a 1 for each data bit that the check is wired to.
pub type Design { pub readonly rules: Rules, rows: [u8; max_checks] }
  // No wire lies outside the table.
  claim every check in 0..max_checks {
    if check < @rules.checks { (u16(@rows[check]) >> @rules.bits) == 0 } else { @rows[check] == 0 }
  }

  // The wiring limits are never passed.
  claim is_within(@rows.sum(row => row.count_ones()), @rules.max_wires)
  claim every row in @rows { is_within(row.count_ones(), @rules.max_wires_per_check) }

pub Design is Equal

spec fn is_within(wires: Int, limit: Size?) -> Bool {
  if limit is some(most) { wires <= most } else { true }
}

pub fn Design.new(rules: Rules) -> Design { Design { rules, rows: [0; max_checks] } }

pub fn Design.has_wire(self, slot: Slot) -> Bool { (@rows[slot.check] & (u8(1) << slot.bit)) != 0 }

pub fn Design.wires_on(self, check: Check) -> Int { @rows[check].count_ones() }

pub fn Design.wire_count(self) -> Int { @rows.sum(row => row.count_ones()) }

pub type Refusal = out_of_wire | check_is_full

// Adds a wire or removes it.
pub fn Design.toggle(edit self, slot: Slot) {
  require @rules.has_slot(slot)

  // A wire can always be removed, and can be added whenever it fits.
  claim succeeds
    == ((old self).has_wire(slot)
      or is_within((old self).wire_count() + 1, @rules.max_wires)
        and is_within((old self).wires_on(slot.check) + 1, @rules.max_wires_per_check))

  claim if succeeds { @has_wire(slot) != (old self).has_wire(slot) } else { self == old self }
  claim every other: Slot {
    other == slot or @has_wire(other) == (old self).has_wire(other)
  }

  claim @rules == old @rules

  if not @has_wire(slot) {
    if @rules.max_wires == @wire_count() { fail Refusal.out_of_wire }
    if @rules.max_wires_per_check == @wires_on(slot.check) { fail Refusal.check_is_full }
  }

  @rows[slot.check] ^= u8(1) << slot.bit
}
