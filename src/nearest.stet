// Finds the way from a table to its nearest winner. This file says what a nudge can rely on, and
// nearest_search.stet has the search.
//
// The proof that the route is the best goes in four steps. The first three are in proofs/nearest/.
// 1. winners.stet: a winner's columns never clash, and leave enough wire for one another. Those are
//    the only grounds on which a draft refuses a column.
// 2. search.stet: so a draft that `can_become` a winner still can once it has taken that winner's
//    next column. Every column is tried, and a draft is otherwise dropped only if it already has
//    more changes than the best route. So the answer `is_no_worse` than the route to any winner. It
//    `is_genuine` too, since the game's own judge passes each table that's kept.
// 3. distances.stet: a route between columns is true of the tables, so the answer `is_best`.
// 4. The results at the end of this file follow from `is_best`, and say nothing of the search.
part nearest_search, proofs/nearest/winners, proofs/nearest/search, proofs/nearest/distances

import ./design {
  Alarms, Columns, Design, a_missing_wire_fits, columns_are_within_the_limits,
  columns_decide_the_table, has_columns, is_sounding,
}
import ./memory { Bit, Check, Fault, max_bits, max_checks }
import ./rules { Rules, Slot }
import ./verdict { wins }

// The way from one table to another: how many wires and columns differ, and the wire to change
// first. Routes compare by these fields in turn, which is the order in which a nudge prefers them.
pub data Route { changes: Int, column_count: Int, is_addition: Bool, bit: Bit, check: Check }

Route is Ordered

pub fn Route.slot(self) -> Slot { Slot { check: @check, bit: @bit } }

pub spec fn differ_at(a: Design, b: Design, slot: Slot) -> Bool {
  a.has_wire(slot) != b.has_wire(slot)
}

spec fn changes_in_column(a: Design, b: Design, bit: Bit) -> Int {
  range_list(0, max_checks).count(check => differ_at(a, b, Slot { check, bit }))
}

// How many toggles turn one table into the other.
pub spec fn changes_between(a: Design, b: Design) -> Int {
  range_list(0, max_bits).sum(bit => changes_in_column(a, b, bit))
}

pub spec fn columns_between(a: Design, b: Design) -> Int {
  range_list(0, max_bits).count(bit => changes_in_column(a, b, bit) > 0)
}

// Every Design is within its limits, so these are the tables that a player could win with.
pub spec fn is_winner(rules: Rules, design: Design) -> Bool {
  design.rules == rules and wins(design)
}

// Whether the route's numbers and its wire are true of these two tables.
pub spec fn leads_to(route: Route, from: Design, to: Design) -> Bool {
  route.changes == changes_between(from, to)
    and route.column_count == columns_between(from, to)
    and differ_at(from, to, route.slot())
    and route.is_addition == to.has_wire(route.slot())
}

// Whether going to this table would take fewer changes, or else fewer columns, or else could start
// with a removal in place of an addition, or else with a lower bit, or else with an earlier check.
pub spec fn beats(route: Route, from: Design, to: Design) -> Bool {
  any slot: Slot {
    differ_at(from, to, slot)
      and (
        changes_between(from, to),
        columns_between(from, to),
        to.has_wire(slot),
        slot.bit,
        slot.check,
      ) < (route.changes, route.column_count, route.is_addition, route.bit, route.check)
  }
}

// The route leads to a winner, and a nudge would prefer no other.
pub spec fn is_best(route: Route, design: Design) -> Bool {
  (any winner: Design {
    is_winner(design.rules, winner) and leads_to(route, design, winner)
  })
    and every rival: Design {
      not (is_winner(design.rules, rival) and beats(route, design, rival))
    }
}

// Returns the least route to another table that wins, or none if there's no such table.
pub fn best_route(design: Design) -> Route? {
  claim if result is some(route) { is_best(route, design) }
  claim if result is none {
    every winner: Design {
      if is_winner(design.rules, winner) { changes_between(design, winner) == 0 }
    }
  }

  var best: Route? = none
  search(design.rules, design.columns(), Draft.new(design.rules), edit best)
  proof the_search_was_complete(design, best)
  best
}

// Some winner is just this many toggles away, and none is nearer.
pub spec fn is_distance_to_a_win(count: Int, design: Design) -> Bool {
  (any winner: Design {
    is_winner(design.rules, winner) and changes_between(design, winner) == count
  })
    and every winner: Design {
      if is_winner(design.rules, winner) { changes_between(design, winner) >= count }
    }
}

// The results that README.md cites. The lemmas behind them are in proofs/nearest/.

pub proof fn the_count_is_exact(design: Design, route: Route) {
  require not wins(design), is_best(route, design)

  claim is_distance_to_a_win(route.changes, design)

  prove every winner: Design {
    if is_winner(design.rules, winner) { changes_between(design, winner) >= route.changes }
  } by {
    changes_are_differences(design, winner)
    if changes_between(design, winner) == 0 { no_changes_means_the_same_table(design, winner) }
  }
}

pub proof fn the_wire_is_never_refused(design: Design, route: Route) {
  require is_best(route, design)

  claim design.rules.has_slot(route.slot()) and design.can_toggle(route.slot())

  prove every winner: Design {
    if is_winner(design.rules, winner) and leads_to(route, design, winner) {
      design.rules.has_slot(route.slot()) and design.can_toggle(route.slot())
    }
  } by {
    // Removals come first, so a route that starts with an addition has only additions left.
    if route.is_addition { a_missing_wire_fits(design, winner, route.slot()) }
  }
}

// Toggling the route's wire takes one off the count, and wins just when that was the last.
pub proof fn the_wire_leads_nearer(before: Design, route: Route, after: Design) {
  require not wins(before), is_best(route, before), after.rules == before.rules
  require every slot: Slot { differ_at(before, after, slot) == (slot == route.slot()) }

  claim is_distance_to_a_win(route.changes - 1, after)
  claim wins(after) == (route.changes == 1)

  the_count_is_exact(before, route)
  changes_are_differences(after, after)
  prove every winner: Design {
    if is_winner(before.rules, winner) {
      changes_between(after, winner) >= max(route.changes - 1, 0)
        and (if leads_to(route, before, winner) {
          changes_between(after, winner) == route.changes - 1
        })
        and (if changes_between(after, winner) == 0 { wins(after) })
    }
  } by {
    a_toggle_is_one_change(before, after, route.slot(), winner)
    if changes_between(after, winner) == 0 { no_changes_means_the_same_table(after, winner) }
  }
}
