// What the satellite does with a design: it stores a word with its check bits, and later repairs it
// from the alarms alone.
part proofs/repair

import ./design { Design, is_sounding, parity_is_linear, sets_are_equal }
import ./memory { Bit, Cell, Check, Fault, Word, max_bits, max_checks }
import ./verdict { Flaw, first_flaw, is_listed_before, is_real, wins }

// Adds the check bits that make every check even.
pub fn store(design: Design, value: u8) -> Word {
  claim u8.wrap(result) == value
  claim design.alarms(result) == 0

  u16(value) | (u16(design.alarms(value)) << max_bits)
}

// The fault that the satellite blames for a word's alarms. If several fit, it guesses the first.
pub fn diagnose(design: Design, word: Word) -> Fault? {
  alarms = design.alarms(word)
  if alarms == 0 { return none }
  design.rules.faults().first_where(fault => design.alarms_of(fault) == alarms)
}

pub fn repair(design: Design, word: Word) -> Word {
  if diagnose(design, word) is some(fault) { word ^ fault.flips() } else { word }
}

// The results that README.md cites. The lemmas behind them are in proofs/repair.stet.

// Whatever was stored, a winning design undoes every listed fault.
pub proof fn a_winner_repairs(design: Design, value: u8, fault: Fault) {
  require wins(design), design.rules.faults().has(fault)

  claim repair(design, store(design, value) ^ fault.flips()) == store(design, value)

  stored = store(design, value)
  only_flips_sound_alarms(design, stored, fault)
  prove every other in design.rules.faults() {
    other == fault or design.alarms_of(other) != design.alarms_of(fault)
  }

  prove diagnose(design, stored ^ fault.flips()) == fault
}

// No design, good or bad, damages a word that radiation left alone.
pub proof fn a_sound_word_is_left_alone(design: Design, value: u8) {
  claim repair(design, store(design, value)) == store(design, value)
}
