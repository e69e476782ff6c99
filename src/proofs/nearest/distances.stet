// Step 3 of the outline in nearest.stet: the search counts on columns, and gets the same numbers as
// counting on tables a wire at a time. The lemmas after `a_route_is_true` are for step 4.
part of nearest

proof fn columns_count_their_changes(from: Alarms, to: Alarms) {
  claim (from ^ to).count_ones()
    == range_list(0, max_checks).count(check => is_sounding(from, check) != is_sounding(to, check))
  claim ((from ^ to).count_ones() > 0) == (from != to)
}

proof fn a_column_counts_its_changes(from: Design, to: Design, bit: Bit) {
  claim changes_in_column(from, to, bit) == (from.columns()[bit] ^ to.columns()[bit]).count_ones()
  claim (changes_in_column(from, to, bit) > 0) == (from.columns()[bit] != to.columns()[bit])

  columns_count_their_changes(from.columns()[bit], to.columns()[bit])
}

proof fn columns_give_the_distance(from: Design, to: Design) {
  claim changes_between(from, to) == changes_from(0, from.columns(), to.columns())
  claim columns_between(from, to) == columns_changed(from.columns(), to.columns())

  prove every bit in 0..max_bits {
    changes_in_column(from, to, bit) == (from.columns()[bit] ^ to.columns()[bit]).count_ones()
      and (changes_in_column(from, to, bit) > 0) == (from.columns()[bit] != to.columns()[bit])
  } by {
    a_column_counts_its_changes(from, to, bit)
  }
}

proof fn changes_are_differences(a: Design, b: Design) {
  claim changes_between(a, b) >= 0
  claim (changes_between(a, b) > 0) == any slot: Slot { differ_at(a, b, slot) }

  prove every slot: Slot {
    if differ_at(a, b, slot) { changes_between(a, b) > 0 }
  } by {
    a_difference_is_counted(a, b, slot.check, slot.bit)
  }
}

proof fn a_difference_is_counted(a: Design, b: Design, check: Check, bit: Bit) {
  require differ_at(a, b, Slot { check, bit })

  claim changes_between(a, b) > 0

  columns_give_the_distance(a, b)
  prove is_sounding(a.columns()[bit], check) != is_sounding(b.columns()[bit], check)
  columns_count_their_changes(a.columns()[bit], b.columns()[bit])
  one_more_column(a.columns(), b.columns(), bit)
}

proof fn a_route_is_true(from: Design, to: Design) {
  claim if route_between(from.columns(), to.columns()) is some(route) {
    leads_to(route, from, to) and not beats(route, from, to)
  } else {
    changes_between(from, to) == 0
  }

  columns_give_the_distance(from, to)
  changes_are_differences(from, to)
  prove every slot: Slot {
    is_sounding(from.columns()[slot.bit], slot.check) == from.has_wire(slot)
      and is_sounding(to.columns()[slot.bit], slot.check) == to.has_wire(slot)
  }
}

proof fn no_changes_means_the_same_table(a: Design, b: Design) {
  require a.rules == b.rules, changes_between(a, b) == 0

  claim a == b

  changes_are_differences(a, b)
  columns_decide_the_table(a, b, a.columns())
}

proof fn a_toggle_is_one_change(before: Design, after: Design, slot: Slot, other: Design) {
  require every any_slot: Slot { differ_at(before, after, any_slot) == (any_slot == slot) }

  claim changes_between(after, other)
    == changes_between(before, other) + if differ_at(before, other, slot) { -1 } else { 1 }

  prove every bit in 0..max_bits {
    bit == slot.bit or changes_in_column(after, other, bit) == changes_in_column(before, other, bit)
  } by {
    prove every check in 0..max_checks {
      bit == slot.bit or not differ_at(before, after, Slot { check, bit })
    }
  }

  count_differs_at(
    range_list(0, max_checks),
    slot.check,
    check => differ_at(before, other, Slot { check, bit: slot.bit }),
    check => differ_at(after, other, Slot { check, bit: slot.bit }),
  )
  prove changes_in_column(after, other, slot.bit)
    == changes_in_column(before, other, slot.bit)
      + if differ_at(before, other, slot) { -1 } else { 1 }
  one_item_changes_the_sum(
    changes_by_column(before, other),
    changes_by_column(after, other),
    slot.bit,
  )
}

spec fn changes_by_column(a: Design, b: Design) -> [Int] {
  claim result.size == max_bits and result.sum() == changes_between(a, b)
  claim every bit in 0..max_bits { result[bit] == changes_in_column(a, b, bit) }

  range_list(0, max_bits).map(bit => changes_in_column(a, b, bit))
}

proof fn one_item_changes_the_sum(before: [Int], after: [Int], at: Int) {
  require before.size == after.size, 0 <= at < before.size
  require every other in 0..before.size { other == at or after[other] == before[other] }

  claim after.sum() - after[at] == before.sum() - before[at]
}
