// The lemmas about a table: its alarms, its wires and its columns.
part of design

// Alarms. A check's parity adds up over the flips, so a fault's follows from that of its cells.

proof fn parity_of_fault(design: Design, fault: Fault, check: Check) {
  claim design.is_odd(check, fault.flips()) == trips(design, fault, check)

  match fault {
    :single(cell) => parity_of_cell(design, cell, check)
    :double(first, second) => parity_is_linear(design, first.mask(), second.mask(), check)
  }
}

proof fn parity_of_cell(design: Design, cell: Cell, check: Check) {
  claim design.is_odd(check, cell.mask()) == design.watches(check, cell)
}

pub proof fn parity_is_linear(design: Design, a: Word, b: Word, check: Check) {
  claim design.is_odd(check, a ^ b) == (design.is_odd(check, a) != design.is_odd(check, b))
}

pub proof fn sets_are_equal(a: Alarms, b: Alarms) {
  claim (a == b) == every check: Check { is_sounding(a, check) == is_sounding(b, check) }
}

// Wires. They're stored as the bits of a row, and the limits count those.

pub proof fn a_counted_wire_exists(design: Design) {
  claim if design.wire_count() > 0 {
    any slot: Slot { design.has_wire(slot) }
  }

  if range_list(0, max_checks).first_where(check => design.rows[check] != 0) is some(check) {
    prove design.has_wire(Slot { check, bit: design.rows[check].trailing_zeros() })
  }
}

// On the way up to a table that's within the limits, no wire is refused.
pub proof fn a_missing_wire_fits(smaller: Design, whole: Design, slot: Slot) {
  require smaller.rules == whole.rules, whole.has_wire(slot)
  require every other: Slot {
    if smaller.has_wire(other) { whole.has_wire(other) }
  }

  claim smaller.rules.has_slot(slot) and smaller.can_toggle(slot)

  prove every check in 0..max_checks {
    smaller.wires_on(check) + Int(smaller.rows[check] != whole.rows[check]) <= whole.wires_on(check)
  } by {
    prove every bit in 0..max_bits {
      if smaller.has_wire(Slot { check, bit }) { whole.has_wire(Slot { check, bit }) }
    }

    a_part_has_fewer(smaller.rows[check], whole.rows[check])
  }
}

proof fn a_part_has_fewer(smaller: u8, whole: u8) {
  require every bit in 0..8 {
    if (smaller & (u8(1) << bit)) != 0 { (whole & (u8(1) << bit)) != 0 }
  }

  claim smaller.count_ones() + Int(smaller != whole) <= whole.count_ones()
}

proof fn a_row_counts_its_wires(design: Design, check: Check) {
  claim design.wires_on(check)
    == range_list(0, max_bits).count(bit => design.has_wire(Slot { check, bit }))
}

// Columns. They hold the same wires as the rows, so the search for a nudge can work on them.

pub proof fn columns_are_within_the_limits(design: Design, columns: Columns) {
  require has_columns(design, columns)

  claim if design.rules.max_wires is some(limit) {
    range_list(0, max_bits).sum(bit => columns[bit].count_ones()) <= limit
  }

  claim every bit in 0..max_bits {
    if bit < design.rules.bits {
      columns[bit] < 1 << design.rules.checks
    } else {
      columns[bit] == 0
    }
  }

  prove every check in 0..max_checks {
    design.wires_on(check) == range_list(0, max_bits).count(bit => is_sounding(columns[bit], check))
  } by {
    a_row_counts_its_wires(design, check)
  }
}

pub proof fn columns_decide_the_table(a: Design, b: Design, columns: Columns) {
  require a.rules == b.rules, has_columns(a, columns), has_columns(b, columns)

  claim a == b

  prove every check in 0..max_checks { a.rows[check] == b.rows[check] } by {
    prove every bit in 0..max_bits {
      a.has_wire(Slot { check, bit }) == b.has_wire(Slot { check, bit })
    }

    a_part_has_fewer(b.rows[check], a.rows[check])
  }
}
