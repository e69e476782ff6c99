// Decides whether a design wins, and says why if it doesn't.
import ./design { Design, trips }
import ./memory { Check, Fault }

pub type Flaw = missed(Fault) | alike(Fault, Fault)

// Of two faults that look alike, the satellite blames the first, so it's the second that suffers.
pub fn Flaw.victim(self) -> Fault {
  match self {
    :missed(fault) => fault
    :alike(_, second) => second
  }
}

pub spec fn is_noticed(design: Design, fault: Fault) -> Bool {
  any check: Check { trips(design, fault, check) }
}

pub spec fn are_told_apart(design: Design, first: Fault, second: Fault) -> Bool {
  any check: Check { trips(design, first, check) != trips(design, second, check) }
}

pub spec fn is_identified(design: Design, fault: Fault) -> Bool {
  is_noticed(design, fault) and every other in design.rules.faults() {
    other == fault or are_told_apart(design, fault, other)
  }
}

// The rule of the game: every listed fault has its own distinct, nonempty set of alarms.
pub spec fn wins(design: Design) -> Bool {
  every fault in design.rules.faults() { is_identified(design, fault) }
}

// Whether a flaw is about listed faults, and is true of them.
pub spec fn is_real(design: Design, flaw: Flaw) -> Bool {
  faults = design.rules.faults()
  match flaw {
    :missed(fault) => faults.has(fault) and not is_noticed(design, fault)
    :alike(first, second) => faults.has(first)
      and faults.has(second)
      and first != second
      and not are_told_apart(design, first, second)
  }
}

pub spec fn is_listed_before(design: Design, first: Fault, second: Fault) -> Bool {
  faults = design.rules.faults()
  any at in 0..faults.size {
    faults[at] == first and every earlier in 0..at + 1 { faults[earlier] != second }
  }
}

fn is_missed(design: Design, fault: Fault) -> Bool {
  claim result == not is_noticed(design, fault)

  design.alarms_of(fault) == 0
}

fn look_alike(design: Design, first: Fault, second: Fault) -> Bool {
  claim result == not are_told_apart(design, first, second)

  design.alarms_of(first) == design.alarms_of(second)
}

// Returns what's wrong with one fault's alarms, or none if they identify it.
pub fn flaw_of(design: Design, fault: Fault) -> Flaw? {
  claim (result is none) == is_identified(design, fault)
  claim if result is some(flaw) and design.rules.faults().has(fault) { is_real(design, flaw) }

  if is_missed(design, fault) { return :missed(fault) }
  faults = design.rules.faults()
  twin = try faults.first_where(other => other != fault and look_alike(design, fault, other))
  :alike(fault, twin)
}

// Returns the flaw of the first listed fault that has one, or none if the design wins.
pub fn first_flaw(design: Design) -> Flaw? {
  claim (result is none) == wins(design)
  claim if result is some(flaw) { is_real(design, flaw) }
  claim if result is some(:alike(first, second)) { is_listed_before(design, first, second) }

  faults = design.rules.faults()
  for at, fault in faults {
    invariant every earlier in 0..at { is_identified(design, faults[earlier]) }

    if flaw_of(design, fault) is some(flaw) { return flaw }
  }

  none
}
