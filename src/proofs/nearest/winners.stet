// Step 1 of the outline in nearest.stet: what's true of every winner's columns. A winner's faults
// all sound different alarms, so its columns clash neither with each other nor with the check bits,
// and each needs some wire.
part of nearest

// The double flip that starts at this bit, or its single flip if there's none.
spec fn fault_from(rules: Rules, bit: Bit) -> Fault {
  if rules.has_double_flips and bit + 1 < rules.bits {
    return :double(:data_bit(bit), :data_bit(bit + 1))
  }

  if rules.has_double_flips and rules.has_failing_checks {
    return :double(:data_bit(bit), :check_bit(0))
  }

  :single(:data_bit(bit))
}

proof fn a_column_gives_its_alarms(design: Design, bit: Bit) {
  require bit < design.rules.bits

  claim design.alarms_of(:single(:data_bit(bit))) == design.columns()[bit]
  claim design.alarms_of(fault_from(design.rules, bit))
    == design.columns()[bit] ^ neighbor_of(design.rules, design.columns(), bit)
}

proof fn a_winners_faults_differ(winner: Design, first: Fault, second: Fault) {
  require wins(winner), winner.rules.can_suffer(first), winner.rules.can_suffer(second)

  claim winner.alarms_of(first) != 0
  claim first == second or winner.alarms_of(first) != winner.alarms_of(second)
}

proof fn a_winners_columns_differ(winner: Design, bit: Bit, other: Bit) {
  require wins(winner), bit < other < winner.rules.bits

  claim (sets_of(winner.rules, winner.columns(), bit)
      & sets_of(winner.rules, winner.columns(), other))
    == 0

  a_column_gives_its_alarms(winner, bit)
  a_column_gives_its_alarms(winner, other)
  a_winners_faults_differ(winner, :single(:data_bit(bit)), :single(:data_bit(other)))
  a_winners_faults_differ(winner, :single(:data_bit(bit)), fault_from(winner.rules, other))
  a_winners_faults_differ(winner, fault_from(winner.rules, bit), :single(:data_bit(other)))
  a_winners_faults_differ(winner, fault_from(winner.rules, bit), fault_from(winner.rules, other))
}

proof fn check_bits_give_their_alarms(design: Design, check: Check) {
  claim design.alarms_of(:single(:check_bit(check))) == 1 << check
  claim check == 0
    or design.alarms_of(:double(:check_bit(check - 1), :check_bit(check))) == 0b11 << (check - 1)
}

proof fn data_faults_avoid_reserved_sets(winner: Design, fault: Fault) {
  require wins(winner), winner.rules.can_suffer(fault)
  require fault is :single(:data_bit(_)) | :double(:data_bit(_), _)

  claim not is_reserved(winner.rules, winner.alarms_of(fault), winner.rules.checks)

  a_winners_faults_differ(winner, fault, fault)
  prove every check in 0..max_checks {
    if winner.rules.has_failing_checks and check < winner.rules.checks {
      winner.alarms_of(fault) != 1 << check
        and not (winner.rules.has_double_flips
          and check > 0
          and winner.alarms_of(fault) == 0b11 << (check - 1))
    }
  } by {
    check_bits_give_their_alarms(winner, check)
    a_winners_faults_differ(winner, fault, :single(:check_bit(check)))
    if winner.rules.has_double_flips and check > 0 {
      a_winners_faults_differ(winner, fault, :double(:check_bit(check - 1), :check_bit(check)))
    }
  }
}

proof fn a_winners_column_is_free(winner: Design, bit: Bit) {
  require wins(winner), bit < winner.rules.bits

  claim (sets_of(winner.rules, winner.columns(), bit) & Draft.new(winner.rules).taken) == 0
  claim winner.columns()[bit].count_ones() >= fewest_wires(winner.rules)

  a_column_gives_its_alarms(winner, bit)
  columns_are_within_the_limits(winner, winner.columns())
  data_faults_avoid_reserved_sets(winner, :single(:data_bit(bit)))
  data_faults_avoid_reserved_sets(winner, fault_from(winner.rules, bit))
}

// There's enough wire for the cheapest columns before this bit, and the winner's own from it on.
proof fn a_winner_has_wire_to_spare(winner: Design, first: Bit) {
  require wins(winner), first < winner.rules.bits

  claim if winner.rules.max_wires is some(limit) {
    wires_from(first, winner.columns()) + first * fewest_wires(winner.rules) <= limit
  }

  columns_are_within_the_limits(winner, winner.columns())
  prove every bit in 0..first {
    winner.columns()[bit].count_ones() >= fewest_wires(winner.rules)
  } by {
    a_winners_column_is_free(winner, bit)
  }

  prove wires_from(first, winner.columns()) + first * fewest_wires(winner.rules)
    <= wires_from(0, winner.columns())
}
