// Faults, alarms and flaws, in sentences for the player.
import ./bench { Nudge }
import ./design { Alarms, Design, Refusal, is_sounding }
import ./memory { Cell, Fault, max_checks }
import ./nearest { Route }
import ./rules { Rules }
import ./verdict { Flaw }

fn cell_name(cell: Cell) -> Text {
  match cell {
    :data_bit(_) => "bit {cell.label()}"
    :check_bit(_) => "check bit {cell.label()}"
  }
}

pub fn fault_name(fault: Fault) -> Text {
  match fault {
    :single(cell) => "a flip of {cell_name(cell)}"
    :double(_, _) => "the double flip {fault.label()}"
  }
}

pub fn alarm_names(alarms: Alarms) -> Text {
  var names = List<Text>()
  for check in 0..max_checks {
    if is_sounding(alarms, check) { names.push(Cell.check_bit(check).label()) }
  }

  last = names.pop() else return "no alarm"
  if names.is_empty() { "alarm {last}" } else { "alarms {names.join(", ")} and {last}" }
}

pub fn explain_flaw(design: Design, flaw: Flaw) -> Text {
  match flaw {
    :missed(fault) => "Missed: {fault_name(fault)} sounds no alarm."
    :alike(first, second) => "Alike: {fault_name(first)} and {fault_name(second)} both sound "
      + "{alarm_names(design.alarms_of(first))}."
  }
}

pub table explain_refusal(refusal: Refusal) -> Str {
  :out_of_wire   => "You're out of wire. Remove one before you add another."
  :check_is_full => "That check can't take another wire. Remove one from its row first."
}

pub fn explain_nudge(nudge: Nudge, is_star_at_stake: Bool) -> Text {
  price = if is_star_at_stake { " (n again: the wire, for a ☆)" } else { "" }
  match nudge {
    :already_wins => "This table already wins."
    :bit(route) => "{distance(route)} Look at {cell_name(:data_bit(route.bit))}.{price}"
    :wire(route) => "{distance(route)} {first_change(route)}"
  }
}

fn distance(route: Route) -> Text { "{route.changes.with_noun("change", "changes")} from a win." }

fn first_change(route: Route) -> Text {
  action = if route.is_addition { "Add a wire" } else { "Remove the wire" }
  "{action} from check {Cell.check_bit(route.check).label()} to {cell_name(:data_bit(route.bit))}."
}

// What a mission adds to single flips of the data.
pub fn complications(rules: Rules) -> Text {
  var parts = List<Text>()
  if rules.has_failing_checks { parts.push("check flips") }
  if rules.has_double_flips { parts.push("doubles") }
  if rules.max_wires is not none or rules.max_wires_per_check is not none {
    parts.push("few wires")
  }

  parts.join(", ")
}
