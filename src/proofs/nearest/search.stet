// Step 2 of the outline in nearest.stet: the search passes over no winner that could be the
// nearest. The first draft can become any winner, and a draft that can become one accepts its next
// column.
part of nearest

proof fn the_first_draft_allows(own: Columns, winner: Design) {
  require wins(winner)

  claim can_become(winner.rules, own, Draft.new(winner.rules), winner.columns())

  columns_are_within_the_limits(winner, winner.columns())
  prove every bit in 0..winner.rules.bits {
    (sets_of(winner.rules, winner.columns(), bit) & Draft.new(winner.rules).taken) == 0
  } by {
    a_winners_column_is_free(winner, bit)
  }
}

proof fn one_more_column(own: Columns, columns: Columns, bit: Bit) {
  claim wires_from(bit, columns) == wires_from(bit + 1, columns) + columns[bit].count_ones()
  claim changes_from(bit, own, columns)
    == changes_from(bit + 1, own, columns) + (own[bit] ^ columns[bit]).count_ones()
  claim changes_from(bit, own, columns) <= changes_from(0, own, columns)
}

// Whether `next` still leads to these columns, and hasn't counted more changes than they take.
spec fn is_on_course(rules: Rules, own: Columns, next: Draft?, columns: Columns) -> Bool {
  next is some(draft)
    and can_become(rules, own, draft, columns)
    and draft.changes <= changes_from(0, own, columns)
}

proof fn a_winners_column_is_accepted(own: Columns, draft: Draft, winner: Design, column: Alarms) {
  require wins(winner), can_become(winner.rules, own, draft, winner.columns())
  require draft.bits_left > 0, column == winner.columns()[draft.bits_left - 1]

  claim if draft.with_column(winner.rules, own, column) returns next {
    is_on_course(winner.rules, own, next, winner.columns())
  }

  bit = draft.bits_left - 1
  a_winner_has_wire_to_spare(winner, bit)
  one_more_column(own, winner.columns(), bit)
  prove every earlier in 0..bit {
    (sets_of(winner.rules, winner.columns(), earlier)
        & sets_of(winner.rules, winner.columns(), bit))
      == 0
  } by {
    a_winners_columns_differ(winner, earlier, bit)
  }
}

proof fn no_winner_is_cut_off(rules: Rules, own: Columns, draft: Draft, column: Alarms) {
  require draft.bits_left > 0

  claim if draft.with_column(rules, own, column) returns next {
    every winner: Design {
      if is_winner(rules, winner)
          and can_become(rules, own, draft, winner.columns())
          and column == winner.columns()[draft.bits_left - 1] {
        is_on_course(rules, own, next, winner.columns())
      }
    }
  }

  prove every winner: Design {
    if is_winner(rules, winner)
        and can_become(rules, own, draft, winner.columns())
        and column == winner.columns()[draft.bits_left - 1] {
      if draft.with_column(rules, own, column) returns next {
        is_on_course(rules, own, next, winner.columns())
      }
    }
  } by {
    a_winners_column_is_accepted(own, draft, winner, column)
  }
}

proof fn every_column_is_tried(rules: Rules, own: Alarms, bit: Bit) {
  require own < 1 << rules.checks

  claim every winner: Design {
    if winner.rules == rules { (winner.columns()[bit] ^ own) < 1 << rules.checks }
  } by {
    columns_are_within_the_limits(winner, winner.columns())
  }
}

// This joins the claims of `search` to step 3, and gives those of `best_route`.
proof fn the_search_was_complete(design: Design, best: Route?) {
  require is_genuine(design.rules, design.columns(), best)
  require every winner: Design {
    if is_winner(design.rules, winner)
        and can_become(design.rules, design.columns(), Draft.new(design.rules), winner.columns()) {
      is_no_worse(best, route_between(design.columns(), winner.columns()))
    }
  }

  claim if best is some(route) { is_best(route, design) }
  claim if best is none {
    every winner: Design {
      if is_winner(design.rules, winner) { changes_between(design, winner) == 0 }
    }
  }

  prove every winner: Design {
    if is_winner(design.rules, winner) {
      if best is some(route) {
        not beats(route, design, winner)
          and (route_between(design.columns(), winner.columns()) != best
            or leads_to(route, design, winner))
      } else {
        changes_between(design, winner) == 0
      }
    }
  } by {
    the_first_draft_allows(design.columns(), winner)
    a_route_is_true(design, winner)
  }
}
