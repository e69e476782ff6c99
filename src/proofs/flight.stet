// The lemmas that lead from single bits to whole messages.
part of flight

proof fn the_victim_damages_data(design: Design, flaw: Flaw) {
  require verdict.first_flaw(design) == flaw

  claim any bit in 0..design.rules.bits {
    word_bit(repair.repair(design, flaw.victim().flips()), bit)
  }

  a_loser_is_ruined(design)
  damage_ignores_the_data(design, 0, flaw.victim())
}

proof fn most_first_turns_are_zero(design: Design, message: Str) {
  require wins(design) or meets_every_fault(design.rules, message)

  claim first_turn(design, message) == 0

  if verdict.first_flaw(design) is some(flaw)
      and design.rules.faults().find(flaw.victim()) is some(turn) {
    the_victim_damages_data(design, flaw)

    // The word that the victim strikes in its usual turn is full, so its damage garbles a letter.
    prove (turn + 1) * design.rules.bits <= message.size * 8
  }
}

proof fn the_victim_garbles(flight: Flight, flaw: Flaw) {
  require verdict.first_flaw(flight.design) == flaw, flight.message.size > 0

  claim flight.received() != flight.message.bytes

  design = flight.design
  the_victim_damages_data(design, flaw)
  if design.rules.faults().find(flaw.victim()) is some(turn) {
    // The victim strikes in its usual turn, or else it strikes the first word, which is full.
    if is_garbled_at(design, flaw.victim(), turn, flight.message.size) {
      a_damaged_word_garbles(flight, flaw.victim(), turn)
    } else {
      a_damaged_word_garbles(flight, flaw.victim(), 0)
    }
  }
}

proof fn a_damaged_word_garbles(flight: Flight, fault: Fault, position: Size) {
  require is_garbled_at(flight.design, fault, position, flight.message.size)
  require flight.design.rules.faults().get(first_turn(flight.design, flight.message) + position)
    == fault

  claim flight.received() != flight.message.bytes

  bits = flight.design.rules.bits
  damage = repair.repair(flight.design, fault.flips())
  if range_list(0, bits).first_where(
    bit => word_bit(damage, bit) and position * bits + bit < flight.message.size * 8
  ) is some(bit) {
    at = position * bits + bit
    prove at / bits == position and at % bits == bit
    passage = flight.passages[position]
    prove passage.fault == fault
    damage_ignores_the_data(flight.design, u8.wrap(passage.stored), fault)
    prove word_bit(passage.repaired, bit) != word_bit(passage.stored, bit)
    prove message_bit(flight.received(), at) != message_bit(flight.message, at)
  }
}

proof fn same_bits_same_message(a: [u8], b: [u8]) {
  require a.size == b.size, every at in 0..a.size * 8 { message_bit(a, at) == message_bit(b, at) }

  claim a == b

  prove every at in 0..a.size { a[at] == b[at] } by {
    prove every bit in 0..8 { letter_bit(a[at], bit) == letter_bit(b[at], bit) }
  }
}
