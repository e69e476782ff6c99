// The search behind `best_route`, which drafts winners a column at a time. The words that a
// function's claims use are defined above it.
part of nearest

// Whether the first table has this wire, and the second doesn't.
spec fn is_only_in(these: Columns, others: Columns, slot: Slot) -> Bool {
  is_sounding(these[slot.bit], slot.check) and not is_sounding(others[slot.bit], slot.check)
}

// How many wires differ between two tables, in the columns from `first` on.
spec fn changes_from(first: Int, own: Columns, columns: Columns) -> Int {
  range_list(0, max_bits)
    .sum(bit => if bit < first { 0 } else { (own[bit] ^ columns[bit]).count_ones() })
}

spec fn columns_changed(own: Columns, columns: Columns) -> Int {
  range_list(0, max_bits).count(bit => own[bit] != columns[bit])
}

// Returns none if the tables are the same.
fn route_between(from: Columns, to: Columns) -> Route? {
  claim if result is some(route) {
    route.changes == changes_from(0, from, to)
      and route.column_count == columns_changed(from, to)
      and if route.is_addition {
        is_only_in(to, from, route.slot())
      } else {
        is_only_in(from, to, route.slot())
      }
  }

  claim every slot: Slot {
    if is_only_in(from, to, slot) or is_only_in(to, from, slot) {
      result is some(route)
        and (route.is_addition, route.bit, route.check)
          <= (is_only_in(to, from, slot), slot.bit, slot.check)
    }
  }

  removal = first_wire_only_in(from, to)
  slot = try (removal else first_wire_only_in(to, from))
  var changes = 0, column_count = 0
  for bit in 0..max_bits {
    changes += (from[bit] ^ to[bit]).count_ones()
    column_count += Int(from[bit] != to[bit])
  }

  Route { changes, column_count, is_addition: removal is none, bit: slot.bit, check: slot.check }
}

fn first_wire_only_in(these: Columns, others: Columns) -> Slot? {
  claim if result is some(first) { is_only_in(these, others, first) }
  claim every slot: Slot {
    if is_only_in(these, others, slot) {
      result is some(first) and (first.bit, first.check) <= (slot.bit, slot.check)
    }
  }

  for bit in 0..max_bits {
    extra = these[bit] & ~others[bit]
    if extra != 0 { return Slot { check: extra.trailing_zeros(), bit } }
  }

  none
}

// Has a 1 for each of the 32 sets of alarms that's included.
type AlarmSets = u32

fn only(alarms: Alarms) -> AlarmSets { u32(1) << alarms }

// A table whose first `bits_left` columns are still to be chosen. It's filled from the last bit
// back, since check bit A lies next to that one and rules out many columns at the start.
type Draft {
  columns: Columns = [0; max_bits],
  bits_left: Int,
  // The alarms of the cell that can flip together with the next bit to be chosen, or 0 if none can.
  neighbor: Alarms = 0,
  // The empty set, and those of the faults whose alarms are settled.
  taken: AlarmSets,
  // These two count only the chosen columns.
  wires: Int = 0,
  changes: Int = 0,
}

// The set that has just alarm A, which is what a flip of check bit A sounds.
const alarm_a: Alarms = 0b1

// Whether these are no alarms, or those of a fault in the check bits alone. That's one check's
// alarm, or for a double flip the two adjacent bits of 0b11, shifted to the first of its checks.
spec fn is_reserved(rules: Rules, alarms: Alarms, checks: Int) -> Bool {
  alarms == 0
    or rules.has_failing_checks and any check in 0..max_checks {
      check < checks
        and (alarms == 1 << check
          or rules.has_double_flips and check > 0 and alarms == 0b11 << (check - 1))
    }
}

const check_a = 0

// A flip of a check bit sounds that check's alarm, and no other.
fn alarms_of_check_bit(check: Check) -> Alarms { u8(1) << check }

fn Draft.new(rules: Rules) -> Draft {
  claim every alarms: Alarms {
    ((result.taken & only(alarms)) != 0) == is_reserved(rules, alarms, rules.checks)
  }

  claim result == Draft {
    bits_left: rules.bits,
    taken: result.taken,
    neighbor: if rules.has_double_flips and rules.has_failing_checks { alarm_a } else { 0 },
  }

  var draft = Draft { bits_left: rules.bits, taken: only(0) }
  if not rules.has_failing_checks { return draft }

  for check in 0..rules.checks {
    draft.taken |= only(alarms_of_check_bit(check))

    // Two neighboring check bits can flip together, which sounds both of their alarms.
    if rules.has_double_flips and check > 0 {
      draft.taken |= only(alarms_of_check_bit(check - 1) | alarms_of_check_bit(check))
    }
  }

  // The last data bit is chosen first, and check bit A lies right after it.
  if rules.has_double_flips { draft.neighbor = alarms_of_check_bit(check_a) }
  draft
}

// Chooses the next column. Returns none if that leaves no way to finish a winner.
inline fn Draft.with_column(self, rules: Rules, own: Columns, column: Alarms) -> Draft? {
  bit = @bits_left - 1
  needed = only(column) | only(column ^ @neighbor)
  if (needed & @taken) != 0 { return none }

  wires = @wires + column.count_ones()
  if rules.max_wires is some(limit) and wires + bit * fewest_wires(rules) > limit { return none }

  var columns = @columns
  columns[bit] = column
  Draft {
    columns,
    bits_left: bit,
    neighbor: if rules.has_double_flips { column } else { 0 },
    taken: @taken | needed,
    wires,
    changes: @changes + (column ^ own[bit]).count_ones(),
  }
}

// The fewest wires in a winner's column. With just one, a bit would look like that check's own bit.
fn fewest_wires(rules: Rules) -> Int {
  if rules.has_failing_checks { 2 } else { 1 }
}

// Whether a nudge would like `best` at least as much as `other`. Any route is better than none.
spec fn is_no_worse(best: Route?, other: Route?) -> Bool {
  if other is some(route) { best is some(least) and least <= route } else { true }
}

// Whether it's the route to some winner, if it's a route at all.
spec fn is_genuine(rules: Rules, own: Columns, best: Route?) -> Bool {
  best is none or any winner: Design {
    is_winner(rules, winner) and route_between(own, winner.columns()) == best
  }
}

// The alarms of the cell that can flip together with this bit and lies after it, or 0 if none does.
spec fn neighbor_of(rules: Rules, columns: Columns, bit: Bit) -> Alarms {
  if not rules.has_double_flips { return 0 }
  if bit + 1 < rules.bits { return columns[bit + 1] }
  if rules.has_failing_checks { alarm_a } else { 0 }
}

// The alarms of a flip of this bit, and of its double flip with the next cell.
spec fn sets_of(rules: Rules, columns: Columns, bit: Bit) -> AlarmSets {
  only(columns[bit]) | only(columns[bit] ^ neighbor_of(rules, columns, bit))
}

// How many wires there are in the columns from `first` on.
spec fn wires_from(first: Int, columns: Columns) -> Int {
  range_list(0, max_bits).sum(bit => if bit < first { 0 } else { columns[bit].count_ones() })
}

// Whether the draft is the end of these columns, and rules out none of the rest.
spec fn can_become(rules: Rules, own: Columns, draft: Draft, columns: Columns) -> Bool {
  0 <= draft.bits_left <= rules.bits
    and (every bit in 0..max_bits {
      if bit < draft.bits_left {
        (sets_of(rules, columns, bit) & draft.taken) == 0
      } else {
        draft.columns[bit] == columns[bit]
      }
    })
    and (draft.bits_left == 0 or draft.neighbor == neighbor_of(rules, columns, draft.bits_left - 1))
    and draft.wires == wires_from(draft.bits_left, columns)
    and draft.changes <= changes_from(draft.bits_left, own, columns)
}

// Improves `best` by the route from the player's `own` table to each winner that finishes the
// draft.
fn search(rules: Rules, own: Columns, draft: Draft, edit best: Route?) {
  proved require 0 <= draft.bits_left <= rules.bits
  proved require every bit in 0..rules.bits { own[bit] < 1 << rules.checks }

  claim is_no_worse(best, old best)
  claim if is_genuine(rules, own, old best) { is_genuine(rules, own, best) }
  claim every winner: Design {
    if is_winner(rules, winner) and can_become(rules, own, draft, winner.columns()) {
      is_no_worse(best, route_between(own, winner.columns()))
    }
  }

  if draft.bits_left == 0 { return consider(rules, own, draft.columns, edit best) }

  bit = draft.bits_left - 1
  proof every_column_is_tried(rules, own[bit], bit)

  // The player's own column comes first, so that a short route is found early and cuts off the
  // rest.
  for difference in 0..1 << rules.checks {
    invariant every winner: Design {
      if is_winner(rules, winner)
          and can_become(rules, own, draft, winner.columns())
          and (winner.columns()[bit] ^ own[bit]) < difference {
        is_no_worse(best, route_between(own, winner.columns()))
      }
    }

    column = own[bit] ^ u8(difference)
    proof no_winner_is_cut_off(rules, own, draft, column)
    next = draft.with_column(rules, own, column) else continue
    if best is some(route) and route.changes < next.changes { continue }
    search(rules, own, next, edit best)
  }
}

// A draft only rules tables out. The game's own limits and judge decide whether one wins.
fn consider(rules: Rules, own: Columns, columns: Columns, edit best: Route?) {
  claim is_no_worse(best, old best)
  claim if is_genuine(rules, own, old best) { is_genuine(rules, own, best) }
  claim every winner: Design {
    if is_winner(rules, winner) and winner.columns() == columns {
      is_no_worse(best, route_between(own, columns))
    }
  }

  route = route_between(own, columns) else return
  if best is some(earlier) and earlier <= route { return }
  design = Design.from_columns(rules, columns) else return
  prove every other: Design {
    if other.rules == rules and other.columns() == columns { other == design }
  } by {
    columns_decide_the_table(design, other, columns)
  }

  if verdict.first_flaw(design) is none { best = route }
}
