// The lemmas that show that the search passes over no winner that could be the nearest.
part of nearest

// The double flip that starts at this bit, or its single flip if there's none.
spec fn fault_from(rules: Rules, bit: Bit) -> Fault {
  if rules.has_double_flips and bit + 1 < rules.bits {
    return :double(:data_bit(bit), :data_bit(bit + 1))
  }

  if rules.has_double_flips and rules.has_failing_checks {
    return :double(:data_bit(bit), :check_bit(0))
  }

  :single(:data_bit(bit))
}

proof fn a_column_gives_its_alarms(design: Design, bit: Bit) {
  require bit < design.rules.bits

  claim design.alarms_of(:single(:data_bit(bit))) == design.columns()[bit]
  claim design.alarms_of(fault_from(design.rules, bit))
    == design.columns()[bit] ^ neighbor_of(design.rules, design.columns(), bit)
}

proof fn a_winners_faults_differ(winner: Design, first: Fault, second: Fault) {
  require wins(winner), winner.rules.can_suffer(first), winner.rules.can_suffer(second)

  claim winner.alarms_of(first) != 0
  claim first == second or winner.alarms_of(first) != winner.alarms_of(second)
}

proof fn a_winners_columns_differ(winner: Design, bit: Bit, other: Bit) {
  require wins(winner), bit < other < winner.rules.bits

  claim (sets_of(winner.rules, winner.columns(), bit)
      & sets_of(winner.rules, winner.columns(), other))
    == 0

  a_column_gives_its_alarms(winner, bit)
  a_column_gives_its_alarms(winner, other)
  a_winners_faults_differ(winner, :single(:data_bit(bit)), :single(:data_bit(other)))
  a_winners_faults_differ(winner, :single(:data_bit(bit)), fault_from(winner.rules, other))
  a_winners_faults_differ(winner, fault_from(winner.rules, bit), :single(:data_bit(other)))
  a_winners_faults_differ(winner, fault_from(winner.rules, bit), fault_from(winner.rules, other))
}

proof fn check_bits_give_their_alarms(design: Design, check: Check) {
  claim design.alarms_of(:single(:check_bit(check))) == 1 << check
  claim check == 0
    or design.alarms_of(:double(:check_bit(check - 1), :check_bit(check))) == 0b11 << (check - 1)
}

proof fn data_faults_avoid_reserved_sets(winner: Design, fault: Fault) {
  require wins(winner), winner.rules.can_suffer(fault)
  require fault is :single(:data_bit(_)) | :double(:data_bit(_), _)

  claim not is_reserved(winner.rules, winner.alarms_of(fault), winner.rules.checks)

  a_winners_faults_differ(winner, fault, fault)
  prove every check in 0..max_checks {
    if winner.rules.has_failing_checks and check < winner.rules.checks {
      winner.alarms_of(fault) != 1 << check
        and not (winner.rules.has_double_flips
          and check > 0
          and winner.alarms_of(fault) == 0b11 << (check - 1))
    }
  } by {
    check_bits_give_their_alarms(winner, check)
    a_winners_faults_differ(winner, fault, :single(:check_bit(check)))
    if winner.rules.has_double_flips and check > 0 {
      a_winners_faults_differ(winner, fault, :double(:check_bit(check - 1), :check_bit(check)))
    }
  }
}

proof fn a_winners_column_is_free(winner: Design, bit: Bit) {
  require wins(winner), bit < winner.rules.bits

  claim (sets_of(winner.rules, winner.columns(), bit) & Draft.new(winner.rules).taken) == 0
  claim winner.columns()[bit].count_ones() >= fewest_wires(winner.rules)

  a_column_gives_its_alarms(winner, bit)
  columns_are_within_the_limits(winner, winner.columns())
  data_faults_avoid_reserved_sets(winner, :single(:data_bit(bit)))
  data_faults_avoid_reserved_sets(winner, fault_from(winner.rules, bit))
}

proof fn the_first_draft_allows(own: Columns, winner: Design) {
  require wins(winner)

  claim can_become(winner.rules, own, Draft.new(winner.rules), winner.columns())

  columns_are_within_the_limits(winner, winner.columns())
  prove every bit in 0..winner.rules.bits {
    (sets_of(winner.rules, winner.columns(), bit) & Draft.new(winner.rules).taken) == 0
  } by {
    a_winners_column_is_free(winner, bit)
  }
}

// There's enough wire for the cheapest columns before this bit, and the winner's own from it on.
proof fn a_winner_has_wire_to_spare(winner: Design, first: Bit) {
  require wins(winner), first < winner.rules.bits

  claim if winner.rules.max_wires is some(limit) {
    wires_from(first, winner.columns()) + first * fewest_wires(winner.rules) <= limit
  }

  columns_are_within_the_limits(winner, winner.columns())
  prove every bit in 0..first {
    winner.columns()[bit].count_ones() >= fewest_wires(winner.rules)
  } by {
    a_winners_column_is_free(winner, bit)
  }

  prove wires_from(first, winner.columns()) + first * fewest_wires(winner.rules)
    <= wires_from(0, winner.columns())
}

proof fn one_more_column(own: Columns, columns: Columns, bit: Bit) {
  claim wires_from(bit, columns) == wires_from(bit + 1, columns) + columns[bit].count_ones()
  claim changes_from(bit, own, columns)
    == changes_from(bit + 1, own, columns) + (own[bit] ^ columns[bit]).count_ones()
  claim changes_from(bit, own, columns) <= changes_from(0, own, columns)
}

// Whether `next` still leads to these columns, and hasn't counted more changes than they take.
spec fn is_on_course(rules: Rules, own: Columns, next: Draft?, columns: Columns) -> Bool {
  next is some(draft)
    and can_become(rules, own, draft, columns)
    and draft.changes <= changes_from(0, own, columns)
}

proof fn a_winners_column_is_accepted(own: Columns, draft: Draft, winner: Design, column: Alarms) {
  require wins(winner), can_become(winner.rules, own, draft, winner.columns())
  require draft.bits_left > 0, column == winner.columns()[draft.bits_left - 1]

  claim if draft.with_column(winner.rules, own, column) returns next {
    is_on_course(winner.rules, own, next, winner.columns())
  }

  bit = draft.bits_left - 1
  a_winner_has_wire_to_spare(winner, bit)
  one_more_column(own, winner.columns(), bit)
  prove every earlier in 0..bit {
    (sets_of(winner.rules, winner.columns(), earlier)
        & sets_of(winner.rules, winner.columns(), bit))
      == 0
  } by {
    a_winners_columns_differ(winner, earlier, bit)
  }
}

proof fn no_winner_is_cut_off(rules: Rules, own: Columns, draft: Draft, column: Alarms) {
  require draft.bits_left > 0

  claim if draft.with_column(rules, own, column) returns next {
    every winner: Design {
      if is_winner(rules, winner)
          and can_become(rules, own, draft, winner.columns())
          and column == winner.columns()[draft.bits_left - 1] {
        is_on_course(rules, own, next, winner.columns())
      }
    }
  }

  prove every winner: Design {
    if is_winner(rules, winner)
        and can_become(rules, own, draft, winner.columns())
        and column == winner.columns()[draft.bits_left - 1] {
      if draft.with_column(rules, own, column) returns next {
        is_on_course(rules, own, next, winner.columns())
      }
    }
  } by {
    a_winners_column_is_accepted(own, draft, winner, column)
  }
}

proof fn every_column_is_tried(rules: Rules, own: Alarms, bit: Bit) {
  require own < 1 << rules.checks

  claim every winner: Design {
    if winner.rules == rules { (winner.columns()[bit] ^ own) < 1 << rules.checks }
  } by {
    columns_are_within_the_limits(winner, winner.columns())
  }
}

proof fn columns_count_their_changes(from: Alarms, to: Alarms) {
  claim (from ^ to).count_ones()
    == range_list(0, max_checks).count(check => is_sounding(from, check) != is_sounding(to, check))
  claim ((from ^ to).count_ones() > 0) == (from != to)
}

proof fn a_column_counts_its_changes(from: Design, to: Design, bit: Bit) {
  claim changes_in_column(from, to, bit) == (from.columns()[bit] ^ to.columns()[bit]).count_ones()
  claim (changes_in_column(from, to, bit) > 0) == (from.columns()[bit] != to.columns()[bit])

  columns_count_their_changes(from.columns()[bit], to.columns()[bit])
}

proof fn columns_give_the_distance(from: Design, to: Design) {
  claim changes_between(from, to) == changes_from(0, from.columns(), to.columns())
  claim columns_between(from, to) == columns_changed(from.columns(), to.columns())

  prove every bit in 0..max_bits {
    changes_in_column(from, to, bit) == (from.columns()[bit] ^ to.columns()[bit]).count_ones()
      and (changes_in_column(from, to, bit) > 0) == (from.columns()[bit] != to.columns()[bit])
  } by {
    a_column_counts_its_changes(from, to, bit)
  }
}

proof fn changes_are_differences(a: Design, b: Design) {
  claim changes_between(a, b) >= 0
  claim (changes_between(a, b) > 0) == any slot: Slot { differ_at(a, b, slot) }

  prove every slot: Slot {
    if differ_at(a, b, slot) { changes_between(a, b) > 0 }
  } by {
    a_difference_is_counted(a, b, slot.check, slot.bit)
  }
}

proof fn a_difference_is_counted(a: Design, b: Design, check: Check, bit: Bit) {
  require differ_at(a, b, Slot { check, bit })

  claim changes_between(a, b) > 0

  columns_give_the_distance(a, b)
  prove is_sounding(a.columns()[bit], check) != is_sounding(b.columns()[bit], check)
  columns_count_their_changes(a.columns()[bit], b.columns()[bit])
  one_more_column(a.columns(), b.columns(), bit)
}

proof fn a_route_is_true(from: Design, to: Design) {
  claim if route_between(from.columns(), to.columns()) is some(route) {
    leads_to(route, from, to) and not beats(route, from, to)
  } else {
    changes_between(from, to) == 0
  }

  columns_give_the_distance(from, to)
  changes_are_differences(from, to)
  prove every slot: Slot {
    is_sounding(from.columns()[slot.bit], slot.check) == from.has_wire(slot)
      and is_sounding(to.columns()[slot.bit], slot.check) == to.has_wire(slot)
  }
}

proof fn the_search_was_complete(design: Design, best: Route?) {
  require is_genuine(design.rules, design.columns(), best)
  require every winner: Design {
    if is_winner(design.rules, winner)
        and can_become(design.rules, design.columns(), Draft.new(design.rules), winner.columns()) {
      is_no_worse(best, route_between(design.columns(), winner.columns()))
    }
  }

  claim if best is some(route) { is_best(route, design) }
  claim if best is none {
    every winner: Design {
      if is_winner(design.rules, winner) { changes_between(design, winner) == 0 }
    }
  }

  prove every winner: Design {
    if is_winner(design.rules, winner) {
      if best is some(route) {
        not beats(route, design, winner)
          and (route_between(design.columns(), winner.columns()) != best
            or leads_to(route, design, winner))
      } else {
        changes_between(design, winner) == 0
      }
    }
  } by {
    the_first_draft_allows(design.columns(), winner)
    a_route_is_true(design, winner)
  }
}

proof fn no_changes_means_the_same_table(a: Design, b: Design) {
  require a.rules == b.rules, changes_between(a, b) == 0

  claim a == b

  changes_are_differences(a, b)
  columns_decide_the_table(a, b, a.columns())
}

proof fn a_toggle_is_one_change(before: Design, after: Design, slot: Slot, other: Design) {
  require every any_slot: Slot { differ_at(before, after, any_slot) == (any_slot == slot) }

  claim changes_between(after, other)
    == changes_between(before, other) + if differ_at(before, other, slot) { -1 } else { 1 }

  prove every bit in 0..max_bits {
    bit == slot.bit or changes_in_column(after, other, bit) == changes_in_column(before, other, bit)
  } by {
    prove every check in 0..max_checks {
      bit == slot.bit or not differ_at(before, after, Slot { check, bit })
    }
  }

  count_differs_at(
    range_list(0, max_checks),
    slot.check,
    check => differ_at(before, other, Slot { check, bit: slot.bit }),
    check => differ_at(after, other, Slot { check, bit: slot.bit }),
  )
  prove changes_in_column(after, other, slot.bit)
    == changes_in_column(before, other, slot.bit)
      + if differ_at(before, other, slot) { -1 } else { 1 }
  one_item_changes_the_sum(
    changes_by_column(before, other),
    changes_by_column(after, other),
    slot.bit,
  )
}

spec fn changes_by_column(a: Design, b: Design) -> [Int] {
  claim result.size == max_bits and result.sum() == changes_between(a, b)
  claim every bit in 0..max_bits { result[bit] == changes_in_column(a, b, bit) }

  range_list(0, max_bits).map(bit => changes_in_column(a, b, bit))
}

proof fn one_item_changes_the_sum(before: [Int], after: [Int], at: Int) {
  require before.size == after.size, 0 <= at < before.size
  require every other in 0..before.size { other == at or after[other] == before[other] }

  claim after.sum() - after[at] == before.sum() - before[at]
}
