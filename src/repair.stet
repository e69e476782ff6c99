// What the satellite does with a design: it stores a word with its check bits, and later repairs it
// from the alarms alone.
part proofs/repair

import ./design { Design, is_sounding, parity_is_linear, sets_are_equal }
import ./memory { Bit, Cell, Check, Fault, Word, max_bits, max_checks }
import ./verdict { Flaw, first_flaw, is_listed_before, is_real, wins }

// Adds the check bits that make every check even.
pub fn store(design: Design, value: u8) -> Word {
  claim u8.wrap(result) == value
  claim design.alarms(result) == 0

  u16(value) | (u16(design.alarms(value)) << max_bits)
}

// The fault that the satellite blames for a word's alarms. If several fit, it guesses the first.
pub fn diagnose(design: Design, word: Word) -> Fault? {
  alarms = design.alarms(word)
  if alarms == 0 { return none }
  design.rules.faults().first_where(fault => design.alarms_of(fault) == alarms)
}

pub fn repair(design: Design, word: Word) -> Word {
  if diagnose(design, word) is some(fault) { word ^ fault.flips() } else { word }
}

// Whatever was stored, a winning design undoes every listed fault.
pub proof fn a_winner_repairs(design: Design, value: u8, fault: Fault) {
  require wins(design), design.rules.faults().has(fault)

  claim repair(design, store(design, value) ^ fault.flips()) == store(design, value)

  stored = store(design, value)
  only_flips_sound_alarms(design, stored, fault)
  prove every other in design.rules.faults() {
    other == fault or design.alarms_of(other) != design.alarms_of(fault)
  }

  prove diagnose(design, stored ^ fault.flips()) == fault
}

// Whether the two words differ in one of the table's data bits.
pub spec fn data_differs(design: Design, a: Word, b: Word) -> Bool {
  ((a ^ b) & ((u16(1) << design.rules.bits) - 1)) != 0
}

// Whether this fault leaves the data wrong even after the repair, whatever was stored.
pub spec fn ruins(design: Design, fault: Fault) -> Bool {
  every value: u8 {
    data_differs(design, repair(design, store(design, value) ^ fault.flips()), store(design, value))
  }
}

// A rejected design has a listed fault that it never undoes: the victim of its first flaw.
pub proof fn a_loser_is_ruined(design: Design) {
  require not wins(design)

  claim any fault in design.rules.faults() { ruins(design, fault) }
  claim first_flaw(design) is some(flaw) and ruins(design, flaw.victim())

  if first_flaw(design) is some(flaw) {
    match flaw {
      :missed(fault) => a_missed_fault_ruins(design, fault)
      :alike(first, second) => the_later_twin_ruins(design, first, second)
    }
  }
}

// The repair leaves the same bits wrong whatever was stored.
pub proof fn damage_ignores_the_data(design: Design, value: u8, fault: Fault) {
  claim (repair(design, store(design, value) ^ fault.flips()) ^ store(design, value))
    == repair(design, fault.flips())

  only_flips_sound_alarms(design, store(design, value), fault)
  stored = store(design, value)
  prove diagnose(design, stored ^ fault.flips()) == diagnose(design, fault.flips())
  if diagnose(design, fault.flips()) is some(blamed) {
    prove (stored ^ fault.flips() ^ blamed.flips() ^ stored)
      == (fault.flips() ^ blamed.flips()) by bits
  } else {
    prove (stored ^ fault.flips() ^ stored) == fault.flips() by bits
  }
}

// No design, good or bad, damages a word that radiation left alone.
pub proof fn a_sound_word_is_left_alone(design: Design, value: u8) {
  claim repair(design, store(design, value)) == store(design, value)
}

// The alarms depend on the fault, and not on what was stored.
proof fn only_flips_sound_alarms(design: Design, stored: Word, fault: Fault) {
  require design.alarms(stored) == 0

  claim design.alarms(stored ^ fault.flips()) == design.alarms_of(fault)

  struck = design.alarms(stored ^ fault.flips())
  prove every check: Check {
    is_sounding(struck, check) == is_sounding(design.alarms_of(fault), check)
  } by {
    parity_is_linear(design, stored, fault.flips(), check)
  }

  sets_are_equal(struck, design.alarms_of(fault))
}
