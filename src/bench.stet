// The player's work on one mission: a design, a cursor in it, a nudge, and the steps to undo.
import ./design { Design, Refusal }
import ./memory { Bit }
import ./nearest { Route, is_best }
import ./rules { Rules, Slot }
import ./verdict { wins }

// A first nudge gives away only its route's bit, and a second its wire.
pub type Nudge = already_wins | bit(Route) | wire(Route)

spec fn is_true_of(nudge: Nudge, design: Design) -> Bool {
  match nudge {
    :already_wins => wins(design)
    :bit(route) | :wire(route) => not wins(design) and is_best(route, design)
  }
}

pub table Star | mark: Str | meaning: Str {
  full         | "★"       | "won"
  hollow       | "☆"       | "won with help"
}

pub fn Star.label(self) -> Text { "{@mark} {@meaning}" }

pub type Bench {
  pub readonly design: Design,
  pub readonly cursor: Slot,
  // Why the last toggle did nothing, until the player does something else.
  pub readonly refusal: Refusal? = none,
  // The latest answer to a request for a nudge, until the design changes.
  pub readonly nudge: Nudge? = none,
  // The latest design that won this mission.
  pub readonly winner: Design? = none,
  // The first win decides this for good.
  pub readonly star: Star? = none,
  // Whether a nudge has ever named a wire, or the solution has ever been shown.
  pub readonly is_helped: Bool = false,
  earlier_designs: List<Design> = [],
}
  // A mission counts as won only if a design has won it, under that mission's own rules.
  claim if @winner is some(launched) { wins(launched) and launched.rules == @design.rules }

  claim @design.rules.has_slot(@cursor)

  // Undoing can't bring in another mission's limits.
  claim every earlier in @earlier_designs { earlier.rules == @design.rules }

  // A nudge is never left over from another design.
  claim if @nudge is some(nudge) { is_true_of(nudge, @design) }

  // A named wire is always help, and every win has a star.
  claim if @nudge is some(:wire(_)) { @is_helped }
  claim (@star is none) == (@winner is none)

  // Help is never forgotten. A star comes only with the first win, is full exactly if that came
  // before any help, and never changes.
  claim every method {
    (@is_helped or not old @is_helped)
      and if old @star is none and @winner is not none {
        @star == if old @is_helped { Star.hollow } else { Star.full }
      } else {
        @star == old @star
      }
  }

pub fn Bench.new(rules: Rules) -> Bench {
  Bench { design: Design.new(rules), cursor: Slot { check: 0, bit: 0 } }
}

pub table Direction | checks: Int | bits: Int {
  up                | -1          | 0
  down              | 1           | 0
  left              | 0           | -1
  right             | 0           | 1
}

// The cursor wraps around at the table's edges.
pub fn Bench.move(edit self, direction: Direction) {
  claim @is_helped == old @is_helped

  @refusal = none
  @cursor = Slot {
    check: (@cursor.check + direction.checks).floor_mod(@design.rules.checks),
    bit: (@cursor.bit + direction.bits).floor_mod(@design.rules.bits),
  }
}

// The wire under the cursor has changed and no other, or else it didn't fit and was refused.
spec fn Bench.has_toggled(self, before: Design) -> Bool {
  (@refusal is none) == before.can_toggle(@cursor) and every slot: Slot {
    (@design.has_wire(slot) != before.has_wire(slot)) == (slot == @cursor and @refusal is none)
  }
}

pub fn Bench.toggle(edit self) {
  claim @cursor == old @cursor and @has_toggled(old @design)
  claim @is_helped == old @is_helped

  before = @design
  @design.toggle(@cursor) catch refusal {
    @refusal = refusal
    return
  }

  @refusal = none
  @nudge = none
  @earlier_designs.push(before)
}

// Jumps to a bit in the cursor's row and toggles it, if the table has that bit.
pub fn Bench.toggle_bit(edit self, bit: Bit) {
  claim if bit < @design.rules.bits {
    @cursor == Slot { check: old @cursor.check, bit } and @has_toggled(old @design)
  }

  claim @is_helped == old @is_helped

  if bit >= @design.rules.bits { return }
  @cursor.bit = bit
  @toggle()
}

pub fn Bench.clear(edit self) {
  claim @is_helped == old @is_helped

  @refusal = none
  if @design.wire_count() == 0 { return }
  @earlier_designs.push(@design)
  @design = Design.new(@design.rules)
  @nudge = none
}

pub fn Bench.undo(edit self) {
  claim @is_helped == old @is_helped

  @refusal = none
  @design = @earlier_designs.pop() else return
  @nudge = none
}

pub fn Bench.ask_for_nudge(edit self) {
  claim @design == old @design and @earlier_designs == old @earlier_designs
  claim @winner == old @winner and @star == old @star

  // Only a later request names a wire, moves the cursor or counts as help.
  claim @refusal is none and @nudge is not none
  claim (@nudge is some(:wire(_))) == (old @nudge is not none and not wins(@design))
  claim if @nudge is some(:wire(route)) {
    @cursor == route.slot()
  } else {
    @cursor == old @cursor and @is_helped == old @is_helped
  }

  @refusal = none
  match @nudge {
    none => @nudge = first_nudge(@design)
    some(:already_wins) => {}
    some(:bit(route) | :wire(route)) => {
      proof nearest.the_wire_is_never_refused(@design, route)
      @nudge = :wire(route)
      @cursor = route.slot()
      @is_helped = true
    }
  }
}

fn first_nudge(design: Design) -> Nudge {
  claim is_true_of(result, design) and result is not :wire(_)

  if verdict.first_flaw(design) is none { return :already_wins }
  :bit(nearest.best_route(design) else panic("every mission can be won"))
}

pub fn Bench.record_help(edit self) { @is_helped = true }

// Whether help would now turn a future ★ into a ☆.
pub fn Bench.is_star_at_stake(self) -> Bool { @star is none and not @is_helped }

// Whether there's a wire, a win or a step that can be undone.
pub fn Bench.has_work(self) -> Bool {
  claim result
    == (@winner is not none
      or @earlier_designs.size > 0
      or any slot: Slot { @design.has_wire(slot) })

  proof design.a_counted_wire_exists(@design)
  @design.wire_count() > 0 or @winner is not none or not @earlier_designs.is_empty()
}

// A design that wins is recorded, and one that doesn't takes no earlier win away.
pub fn Bench.submit(edit self) {
  claim @winner == if wins(@design) { some(@design) } else { old @winner }
  claim @design == old @design and @is_helped == old @is_helped

  @refusal = none
  if verdict.first_flaw(@design) is not none { return }
  @winner = @design
  if @star is none {
    @star = if @is_helped { :hollow } else { :full }
  }
}
