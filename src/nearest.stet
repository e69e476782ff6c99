// Finds the way from a table to its nearest winner, by drafting winners a column at a time.
part proofs/nearest

import ./design {
  Alarms, Columns, Design, a_missing_wire_fits, columns_are_within_the_limits,
  columns_decide_the_table, has_columns, is_sounding,
}
import ./memory { Bit, Check, Fault, max_bits, max_checks }
import ./rules { Rules, Slot }
import ./verdict { wins }

// The way from one table to another: how many wires and columns differ, and the wire to change
// first. Routes compare by these fields in turn, which is the order in which a nudge prefers them.
pub data Route { changes: Int, column_count: Int, is_addition: Bool, bit: Bit, check: Check }

Route is Ordered

pub fn Route.slot(self) -> Slot { Slot { check: @check, bit: @bit } }

pub spec fn differ_at(a: Design, b: Design, slot: Slot) -> Bool {
  a.has_wire(slot) != b.has_wire(slot)
}

spec fn changes_in_column(a: Design, b: Design, bit: Bit) -> Int {
  range_list(0, max_checks).count(check => differ_at(a, b, Slot { check, bit }))
}

// How many toggles turn one table into the other.
pub spec fn changes_between(a: Design, b: Design) -> Int {
  range_list(0, max_bits).sum(bit => changes_in_column(a, b, bit))
}

pub spec fn columns_between(a: Design, b: Design) -> Int {
  range_list(0, max_bits).count(bit => changes_in_column(a, b, bit) > 0)
}

// Every Design is within its limits, so these are the tables that a player could win with.
pub spec fn is_winner(rules: Rules, design: Design) -> Bool {
  design.rules == rules and wins(design)
}

// Whether the route's numbers and its wire are true of these two tables.
pub spec fn leads_to(route: Route, from: Design, to: Design) -> Bool {
  route.changes == changes_between(from, to)
    and route.column_count == columns_between(from, to)
    and differ_at(from, to, route.slot())
    and route.is_addition == to.has_wire(route.slot())
}

// Whether going to this table would take fewer changes, or else fewer columns, or else could start
// with a removal in place of an addition, or else with a lower bit, or else with an earlier check.
pub spec fn beats(route: Route, from: Design, to: Design) -> Bool {
  any slot: Slot {
    differ_at(from, to, slot)
      and (
        changes_between(from, to),
        columns_between(from, to),
        to.has_wire(slot),
        slot.bit,
        slot.check,
      ) < (route.changes, route.column_count, route.is_addition, route.bit, route.check)
  }
}

// The route leads to a winner, and a nudge would prefer no other.
pub spec fn is_best(route: Route, design: Design) -> Bool {
  (any winner: Design {
    is_winner(design.rules, winner) and leads_to(route, design, winner)
  })
    and every rival: Design {
      not (is_winner(design.rules, rival) and beats(route, design, rival))
    }
}

// Returns the least route to another table that wins, or none if there's no such table.
pub fn best_route(design: Design) -> Route? {
  claim if result is some(route) { is_best(route, design) }
  claim if result is none {
    every winner: Design {
      if is_winner(design.rules, winner) { changes_between(design, winner) == 0 }
    }
  }

  var best: Route? = none
  search(design.rules, design.columns(), Draft.new(design.rules), edit best)
  proof the_search_was_complete(design, best)
  best
}

// Returns none if the tables are the same.
fn route_between(from: Columns, to: Columns) -> Route? {
  claim if result is some(route) {
    route.changes == changes_from(0, from, to)
      and route.column_count == columns_changed(from, to)
      and if route.is_addition {
        is_only_in(to, from, route.slot())
      } else {
        is_only_in(from, to, route.slot())
      }
  }

  claim every slot: Slot {
    if is_only_in(from, to, slot) or is_only_in(to, from, slot) {
      result is some(route)
        and (route.is_addition, route.bit, route.check)
          <= (is_only_in(to, from, slot), slot.bit, slot.check)
    }
  }

  removal = first_wire_only_in(from, to)
  slot = try (removal else first_wire_only_in(to, from))
  var changes = 0, columns = 0
  for bit in 0..max_bits {
    changes += (from[bit] ^ to[bit]).count_ones()
    columns += Int(from[bit] != to[bit])
  }

  Route {
    changes,
    column_count: columns,
    is_addition: removal is none,
    bit: slot.bit,
    check: slot.check,
  }
}

fn first_wire_only_in(these: Columns, others: Columns) -> Slot? {
  claim if result is some(first) { is_only_in(these, others, first) }
  claim every slot: Slot {
    if is_only_in(these, others, slot) {
      result is some(first) and (first.bit, first.check) <= (slot.bit, slot.check)
    }
  }

  for bit in 0..max_bits {
    extra = these[bit] & ~others[bit]
    if extra != 0 { return Slot { check: extra.trailing_zeros(), bit } }
  }

  none
}

// Has a 1 for each of the 32 sets of alarms that's included.
type AlarmSets = u32

fn only(alarms: Alarms) -> AlarmSets { u32(1) << alarms }

// A table whose first `bits_left` columns are still to be chosen. It's filled from the last bit
// back, since check bit A lies next to that one and rules out many columns at the start.
type Draft {
  columns: Columns = [0; max_bits],
  bits_left: Int,
  // The alarms of the cell that can flip together with the next bit to be chosen, or 0 if none can.
  neighbor: Alarms = 0,
  // The empty set, and those of the faults whose alarms are settled.
  taken: AlarmSets,
  // These two count only the chosen columns.
  wires: Int = 0,
  changes: Int = 0,
}

const check_a = 0

// A flip of a check bit sounds that check's alarm, and no other.
fn alarms_of_check_bit(check: Check) -> Alarms { u8(1) << check }

fn Draft.new(rules: Rules) -> Draft {
  claim every alarms: Alarms {
    ((result.taken & only(alarms)) != 0) == is_reserved(rules, alarms, rules.checks)
  }

  claim result == Draft {
    bits_left: rules.bits,
    taken: result.taken,
    neighbor: if rules.has_double_flips and rules.has_failing_checks { alarm_a } else { 0 },
  }

  var draft = Draft { bits_left: rules.bits, taken: only(0) }
  if not rules.has_failing_checks { return draft }

  for check in 0..rules.checks {
    draft.taken |= only(alarms_of_check_bit(check))

    // Two neighboring check bits can flip together, which sounds both of their alarms.
    if rules.has_double_flips and check > 0 {
      draft.taken |= only(alarms_of_check_bit(check - 1) | alarms_of_check_bit(check))
    }
  }

  // The last data bit is chosen first, and check bit A lies right after it.
  if rules.has_double_flips { draft.neighbor = alarms_of_check_bit(check_a) }
  draft
}

// Chooses the next column. Returns none if that leaves no way to finish a winner.
inline fn Draft.with_column(self, rules: Rules, own: Columns, column: Alarms) -> Draft? {
  bit = @bits_left - 1
  needed = only(column) | only(column ^ @neighbor)
  if (needed & @taken) != 0 { return none }

  wires = @wires + column.count_ones()
  if rules.max_wires is some(limit) and wires + bit * fewest_wires(rules) > limit { return none }

  var columns = @columns
  columns[bit] = column
  Draft {
    columns,
    bits_left: bit,
    neighbor: if rules.has_double_flips { column } else { 0 },
    taken: @taken | needed,
    wires,
    changes: @changes + (column ^ own[bit]).count_ones(),
  }
}

// The fewest wires in a winner's column. With just one, a bit would look like that check's own bit.
fn fewest_wires(rules: Rules) -> Int {
  if rules.has_failing_checks { 2 } else { 1 }
}

// Improves `best` by the route from the player's `own` table to each winner that finishes the
// draft.
fn search(rules: Rules, own: Columns, draft: Draft, edit best: Route?) {
  proved require 0 <= draft.bits_left <= rules.bits
  proved require every bit in 0..rules.bits { own[bit] < 1 << rules.checks }

  claim is_no_worse(best, old best)
  claim if is_genuine(rules, own, old best) { is_genuine(rules, own, best) }
  claim every winner: Design {
    if is_winner(rules, winner) and can_become(rules, own, draft, winner.columns()) {
      is_no_worse(best, route_between(own, winner.columns()))
    }
  }

  if draft.bits_left == 0 { return consider(rules, own, draft.columns, edit best) }

  bit = draft.bits_left - 1
  proof every_column_is_tried(rules, own[bit], bit)

  // The player's own column comes first, so that a short route is found early and cuts off the
  // rest.
  for difference in 0..1 << rules.checks {
    invariant every winner: Design {
      if is_winner(rules, winner)
          and can_become(rules, own, draft, winner.columns())
          and (winner.columns()[bit] ^ own[bit]) < difference {
        is_no_worse(best, route_between(own, winner.columns()))
      }
    }

    column = own[bit] ^ u8(difference)
    proof no_winner_is_cut_off(rules, own, draft, column)
    next = draft.with_column(rules, own, column) else continue
    if best is some(route) and route.changes < next.changes { continue }
    search(rules, own, next, edit best)
  }
}

// A draft only rules tables out. The game's own limits and judge decide whether one wins.
fn consider(rules: Rules, own: Columns, columns: Columns, edit best: Route?) {
  claim is_no_worse(best, old best)
  claim if is_genuine(rules, own, old best) { is_genuine(rules, own, best) }
  claim every winner: Design {
    if is_winner(rules, winner) and winner.columns() == columns {
      is_no_worse(best, route_between(own, columns))
    }
  }

  route = route_between(own, columns) else return
  if best is some(earlier) and earlier <= route { return }
  design = Design.from_columns(rules, columns) else return
  prove every other: Design {
    if other.rules == rules and other.columns() == columns { other == design }
  } by {
    columns_decide_the_table(design, other, columns)
  }

  if verdict.first_flaw(design) is none { best = route }
}

// Some winner is just this many toggles away, and none is nearer.
pub spec fn is_distance_to_a_win(count: Int, design: Design) -> Bool {
  (any winner: Design {
    is_winner(design.rules, winner) and changes_between(design, winner) == count
  })
    and every winner: Design {
      if is_winner(design.rules, winner) { changes_between(design, winner) >= count }
    }
}

pub proof fn the_count_is_exact(design: Design, route: Route) {
  require not wins(design), is_best(route, design)

  claim is_distance_to_a_win(route.changes, design)

  prove every winner: Design {
    if is_winner(design.rules, winner) { changes_between(design, winner) >= route.changes }
  } by {
    changes_are_differences(design, winner)
    if changes_between(design, winner) == 0 { no_changes_means_the_same_table(design, winner) }
  }
}

pub proof fn the_wire_is_never_refused(design: Design, route: Route) {
  require is_best(route, design)

  claim design.rules.has_slot(route.slot()) and design.can_toggle(route.slot())

  prove every winner: Design {
    if is_winner(design.rules, winner) and leads_to(route, design, winner) {
      design.rules.has_slot(route.slot()) and design.can_toggle(route.slot())
    }
  } by {
    // Removals come first, so a route that starts with an addition has only additions left.
    if route.is_addition { a_missing_wire_fits(design, winner, route.slot()) }
  }
}

// Toggling the route's wire takes one off the count, and wins just when that was the last.
pub proof fn the_wire_leads_nearer(before: Design, route: Route, after: Design) {
  require not wins(before), is_best(route, before), after.rules == before.rules
  require every slot: Slot { differ_at(before, after, slot) == (slot == route.slot()) }

  claim is_distance_to_a_win(route.changes - 1, after)
  claim wins(after) == (route.changes == 1)

  the_count_is_exact(before, route)
  changes_are_differences(after, after)
  prove every winner: Design {
    if is_winner(before.rules, winner) {
      changes_between(after, winner) >= max(route.changes - 1, 0)
        and (if leads_to(route, before, winner) {
          changes_between(after, winner) == route.changes - 1
        })
        and (if changes_between(after, winner) == 0 { wins(after) })
    }
  } by {
    a_toggle_is_one_change(before, after, route.slot(), winner)
    if changes_between(after, winner) == 0 { no_changes_means_the_same_table(after, winner) }
  }
}
