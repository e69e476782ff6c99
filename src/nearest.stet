// Finds the way from a table to its nearest winner, by drafting winners a column at a time.
import ./design { Alarms, Columns, Design }
import ./memory { Bit, Check, max_bits }
import ./rules { Rules, Slot }
import ./verdict

// The way from one table to another: how many wires and columns differ, and the wire to change
// first. Routes compare by these fields in turn, which is the order in which a nudge prefers them.
pub data Route { changes: Int, columns: Int, is_addition: Bool, bit: Bit, check: Check }

Route is Ordered

pub fn Route.slot(self) -> Slot { Slot { check: @check, bit: @bit } }

// Returns the least route to another table that wins, or none if there's no such table.
pub fn best_route(design: Design) -> Route? {
  var best: Route? = none
  search(design.rules, design.columns(), Draft.new(design.rules), edit best)
  best
}

// Returns none if the tables are the same.
fn route_between(from: Columns, to: Columns) -> Route? {
  removal = first_wire_only_in(from, to)
  slot = try (removal else first_wire_only_in(to, from))
  var changes = 0, columns = 0
  for bit in 0..max_bits {
    changes += (from[bit] ^ to[bit]).count_ones()
    columns += Int(from[bit] != to[bit])
  }

  Route { changes, columns, is_addition: removal is none, bit: slot.bit, check: slot.check }
}

fn first_wire_only_in(these: Columns, others: Columns) -> Slot? {
  for bit in 0..max_bits {
    extra = these[bit] & ~others[bit]
    if extra != 0 { return Slot { check: extra.trailing_zeros(), bit } }
  }

  none
}

// Has a 1 for each of the 32 sets of alarms that's included.
type AlarmSets = u32

fn only(alarms: Alarms) -> AlarmSets { u32(1) << alarms }

// A table whose first `bits_left` columns are still to be chosen. It's filled from the last bit
// back, since check bit A lies next to that one and rules out many columns at the start.
type Draft {
  columns: Columns = [0; max_bits],
  bits_left: Int,
  // The alarms of the cell that can flip together with the next bit to be chosen, or 0 if none can.
  neighbor: Alarms = 0,
  // The empty set, and those of the faults whose alarms are settled.
  taken: AlarmSets,
  // These two count only the chosen columns.
  wires: Int = 0,
  changes: Int = 0,
}

fn Draft.new(rules: Rules) -> Draft {
  var draft = Draft { bits_left: rules.bits, taken: only(0) }
  if not rules.has_failing_checks { return draft }

  for check in 0..rules.checks {
    draft.taken |= only(u8(1) << check)
    if rules.has_double_flips and check > 0 { draft.taken |= only(u8(0b11) << (check - 1)) }
  }

  if rules.has_double_flips { draft.neighbor = 1 }
  draft
}

// Chooses the next column. Returns none if that leaves no way to finish a winner.
inline fn Draft.with_column(self, rules: Rules, own: Columns, column: Alarms) -> Draft? {
  bit = @bits_left - 1
  needed = only(column) | only(column ^ @neighbor)
  if (needed & @taken) != 0 { return none }

  wires = @wires + column.count_ones()
  if rules.max_wires is some(limit) and wires + bit * fewest_wires(rules) > limit { return none }

  var columns = @columns
  columns[bit] = column
  Draft {
    columns,
    bits_left: bit,
    neighbor: if rules.has_double_flips { column } else { 0 },
    taken: @taken | needed,
    wires,
    changes: @changes + (column ^ own[bit]).count_ones(),
  }
}

// The fewest wires in a winner's column. With just one, a bit would look like that check's own bit.
fn fewest_wires(rules: Rules) -> Int {
  if rules.has_failing_checks { 2 } else { 1 }
}

// Improves `best` by the route from the player's `own` table to each winner that finishes the
// draft.
fn search(rules: Rules, own: Columns, draft: Draft, edit best: Route?) {
  if draft.bits_left == 0 { return consider(rules, own, draft.columns, edit best) }

  // The player's own column comes first, so that a short route is found early and cuts off the
  // rest.
  for difference in 0..1 << rules.checks {
    next = draft.with_column(rules, own, own[draft.bits_left - 1] ^ u8(difference)) else continue
    if best is some(route) and route.changes < next.changes { continue }
    search(rules, own, next, edit best)
  }
}

// A draft only rules tables out. The game's own limits and judge decide whether one wins.
fn consider(rules: Rules, own: Columns, columns: Columns, edit best: Route?) {
  route = route_between(own, columns) else return
  if best is some(earlier) and earlier <= route { return }
  design = Design.from_columns(rules, columns) else return
  if verdict.first_flaw(design) is none { best = route }
}
