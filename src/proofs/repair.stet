// The lemmas about a repair. Those for a rejected design lead to flight's result that its message
// is garbled.
part of repair

// Any design. What a fault and its repair do doesn't depend on what was stored.

// The alarms depend on the fault, and not on what was stored.
proof fn only_flips_sound_alarms(design: Design, stored: Word, fault: Fault) {
  require design.alarms(stored) == 0

  claim design.alarms(stored ^ fault.flips()) == design.alarms_of(fault)

  struck = design.alarms(stored ^ fault.flips())
  prove every check: Check {
    is_sounding(struck, check) == is_sounding(design.alarms_of(fault), check)
  } by {
    parity_is_linear(design, stored, fault.flips(), check)
  }

  sets_are_equal(struck, design.alarms_of(fault))
}

// The repair leaves the same bits wrong whatever was stored.
pub proof fn damage_ignores_the_data(design: Design, value: u8, fault: Fault) {
  claim (repair(design, store(design, value) ^ fault.flips()) ^ store(design, value))
    == repair(design, fault.flips())

  only_flips_sound_alarms(design, store(design, value), fault)
  stored = store(design, value)
  prove diagnose(design, stored ^ fault.flips()) == diagnose(design, fault.flips())
  if diagnose(design, fault.flips()) is some(blamed) {
    prove (stored ^ fault.flips() ^ blamed.flips() ^ stored)
      == (fault.flips() ^ blamed.flips()) by bits
  } else {
    prove (stored ^ fault.flips() ^ stored) == fault.flips() by bits
  }
}

// A rejected design. Its flaw is a fault that's missed or one that's mistaken for another. Either
// leaves damage that sounds no alarm, and such damage always reaches a data bit.

// Whether the two words differ in one of the table's data bits.
pub spec fn data_differs(design: Design, a: Word, b: Word) -> Bool {
  ((a ^ b) & ((u16(1) << design.rules.bits) - 1)) != 0
}

// Whether this fault leaves the data wrong even after the repair, whatever was stored.
pub spec fn ruins(design: Design, fault: Fault) -> Bool {
  every value: u8 {
    data_differs(design, repair(design, store(design, value) ^ fault.flips()), store(design, value))
  }
}

// A rejected design has a listed fault that it never undoes: the victim of its first flaw.
pub proof fn a_loser_is_ruined(design: Design) {
  require not wins(design)

  claim any fault in design.rules.faults() { ruins(design, fault) }
  claim first_flaw(design) is some(flaw) and ruins(design, flaw.victim())

  if first_flaw(design) is some(flaw) {
    match flaw {
      :missed(fault) => a_missed_fault_ruins(design, fault)
      :alike(first, second) => the_later_twin_ruins(design, first, second)
    }
  }
}

proof fn a_missed_fault_ruins(design: Design, fault: Fault) {
  require design.rules.can_suffer(fault), design.alarms_of(fault) == 0

  claim ruins(design, fault)

  prove every value: u8 {
    data_differs(design, repair(design, store(design, value) ^ fault.flips()), store(design, value))
  } by {
    only_flips_sound_alarms(design, store(design, value), fault)
    flips_are_in_memory(design, fault)
    silence_means_data(design, fault.flips())
  }
}

// The satellite blames the same fault for both, and it isn't the one that's listed later.
proof fn the_later_twin_ruins(design: Design, first: Fault, second: Fault) {
  require design.rules.faults().has(first), design.rules.faults().has(second)
  require is_listed_before(design, first, second),
    design.alarms_of(first) == design.alarms_of(second)

  claim ruins(design, second)

  if design.alarms_of(first) == 0 {
    a_missed_fault_ruins(design, second)
  } else if diagnose(design, second.flips()) is some(blamed) {
    a_wrong_guess_ruins(design, second, blamed)
  }
}

proof fn a_wrong_guess_ruins(design: Design, fault: Fault, blamed: Fault) {
  require design.rules.can_suffer(fault), diagnose(design, fault.flips()) == blamed, blamed != fault

  claim ruins(design, fault)

  flips_are_in_memory(design, fault)
  flips_are_in_memory(design, blamed)
  flips_are_distinct(design, fault, blamed)
  left = fault.flips() ^ blamed.flips()
  prove every check: Check { not design.is_odd(check, left) } by {
    parity_is_linear(design, fault.flips(), blamed.flips(), check)
  }

  prove design.alarms(left) == 0
  silence_means_data(design, left)
  prove every value: u8 {
    data_differs(design, repair(design, store(design, value) ^ fault.flips()), store(design, value))
  } by {
    only_flips_sound_alarms(design, store(design, value), fault)
    prove diagnose(design, store(design, value) ^ fault.flips()) == blamed
  }
}

// Whether only the table's data bits, and check bits, are set.
spec fn is_in_memory(design: Design, word: Word) -> Bool {
  data_bits = word & ((1 << max_bits) - 1)
  (data_bits >> design.rules.bits) == 0 and word < 1 << (max_bits + max_checks)
}

proof fn flips_are_in_memory(design: Design, fault: Fault) {
  require design.rules.can_suffer(fault)

  claim fault.flips() != 0 and is_in_memory(design, fault.flips())
}

proof fn flips_are_distinct(design: Design, first: Fault, second: Fault) {
  require design.rules.can_suffer(first), design.rules.can_suffer(second), first != second

  claim first.flips() != second.flips()

  match (first, second) {
    (:single(a), :single(b)) => masks_are_distinct(a, a, b, b)
    (:single(a), :double(b, c)) => masks_are_distinct(a, a, b, c)
    (:double(a, b), :single(c)) => masks_are_distinct(a, b, c, c)
    (:double(a, b), :double(c, d)) => masks_are_distinct(a, b, c, d)
  }
}

// A word with one or two cells set says which they are.
proof fn masks_are_distinct(a: Cell, b: Cell, c: Cell, d: Cell) {
  claim (a.mask() | b.mask()) == if a == b { a.mask() } else { a.mask() ^ b.mask() }
  claim (c.mask() | d.mask()) == if c == d { c.mask() } else { c.mask() ^ d.mask() }
  claim if (a.mask() | b.mask()) == (c.mask() | d.mask()) { (a, b) == (c, d) or (a, b) == (d, c) }
}

// Damage that sounds no alarm can't be in the check bits alone, since each sounds its own.
proof fn silence_means_data(design: Design, damage: Word) {
  require damage != 0, is_in_memory(design, damage), design.alarms(damage) == 0

  claim data_differs(design, damage, 0)

  prove every check: Check { not design.is_odd(check, damage) }
}
