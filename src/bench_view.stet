// The screen on which a design is wired: the table, the briefing, and every fault's alarms.
import extra/term_ui as ui
import extra/tui { Run, Style }
import ./bench { Bench }
import ./design { Design }
import ./look { line, run }
import ./memory { Cell, Check, Fault }
import ./rules { Slot }
import ./verdict
import ./wording

const faults_per_column = 7

const key_actions = [
  ("←↑↓→", "move"),
  ("Space", "wire"),
  ("Enter", "launch"),
  ("u", "undo"),
  ("c", "clear"),
  ("n", "nudge"),
  ("t", "tip"),
  ("?", "help"),
  ("Esc", "menu"),
]

pub fn show(edit bench: Bench, briefing: Str) {
  // No key on this screen changes the mission's terms, or gives or takes away a win.
  claim bench.design.rules == old bench.design.rules and bench.winner == old bench.winner
  claim bench.star == old bench.star

  ui.row(height: :fixed(10), () => {
    ui.panel("Parity checks", width: :fixed(38), padding: (1, 0), () => {
      wiring_table(bench.design, bench.cursor)
      ui.spacer()
      wire_gauge(bench.design)
    })

    ui.panel("Briefing", width: :fill, padding: (1, 0), () => {
      ui.text(briefing)
      ui.spacer()

      // The key bar has no room for this.
      line([run("m", look.accent), run(" send a message of your own", look.faint)])
    })
  })

  fault_list(bench.design, Cell.data_bit(bench.cursor.bit))
  ui.column(height: :fill, padding: (1, 0), () => status(bench))
  look.key_bar(key_actions, is_tight: true)
  handle_keys(edit bench)
}

fn handle_keys(edit bench: Bench) {
  if ui.is_pressed(:up) or ui.is_pressed(:char('k')) { bench.move(:up) }
  if ui.is_pressed(:down) or ui.is_pressed(:char('j')) { bench.move(:down) }
  if ui.is_pressed(:left) or ui.is_pressed(:char('h')) { bench.move(:left) }
  if ui.is_pressed(:right) or ui.is_pressed(:char('l')) { bench.move(:right) }
  if ui.is_pressed(:char(' ')) { bench.toggle() }
  if ui.is_pressed(:char('u')) { bench.undo() }
  if ui.is_pressed(:char('c')) { bench.clear() }
  if ui.is_pressed(:char('n')) { bench.ask_for_nudge() }
  for bit in 0..bench.design.rules.bits {
    if ui.is_pressed(:char(Char(u8('1' + bit)))) { bench.toggle_bit(bit) }
  }
}

pub fn wiring_table(design: Design, cursor: Slot?) {
  line([run("bit ", look.faint)] + design.rules.data_cells().map(cell => run(" {cell.label()} ")))
  for check in 0..design.rules.checks { line(check_row(design, check, cursor)) }
}

fn check_row(design: Design, check: Check, cursor: Slot?) -> List<Run> {
  var runs: List<Run> = [run(" {Cell.check_bit(check).label()}  ", look.strong)]
  for bit in 0..design.rules.bits {
    slot = Slot { check, bit }
    (mark, style) = if design.has_wire(slot) { ("●", look.accent) } else { ("·", look.plain) }
    runs.push(
      if cursor == slot {
        run("[{mark}]", Style { ..style, reverse: true })
      } else {
        run(" {mark} ", style)
      }
    )
  }

  if design.rules.max_wires_per_check is some(limit) {
    used = design.wires_on(check)
    runs.push(run("  {used}/{limit}", if used == limit { look.warning } else { look.faint }))
  }

  runs
}

fn wire_gauge(design: Design) {
  used = design.wire_count()
  limit = design.rules.max_wires else return ui.label("Wires: {used}")
  line([
    run(
      "Wires: {"{used}".pad_start(2)}/{limit} ",
      if used == limit { look.warning } else { look.plain },
    ),
    run("■".repeat(used), look.accent),
    run("·".repeat(limit - used), look.faint),
  ])
}

// The faults that flip the cell under the cursor stand out, since a toggle changes their alarms.
fn fault_list(design: Design, pointed_at: Cell) {
  faults = design.rules.faults()
  identified = faults.count(fault => verdict.flaw_of(design, fault) is none)
  title = "Faults and their alarms: {identified} of {faults.size} identified"
  ui.panel(title, height: :fixed(faults_per_column + 2), padding: (1, 0), () => ui.row(() => {
    for group in faults.chunks(faults_per_column) {
      ui.column(width: :fixed(19), () => {
        for fault in group {
          line(fault_entry(design, fault, pointed_at.is_set_in(fault.flips())))
        }
      })
    }
  }))
}

fn fault_entry(design: Design, fault: Fault, is_pointed_at: Bool) -> List<Run> {
  label = run(fault.label().pad_end(3), Style { bold: is_pointed_at, reverse: is_pointed_at })
  outcome = match verdict.flaw_of(design, fault) {
    none => run(" ok", look.good)
    some(:missed(_)) => run(" missed", look.bad)
    some(:alike(_, twin)) => run(" = {twin.label()}", Style { color: :magenta, bold: true })
  }

  [label, run(" ")] + look.lamps(design.rules, design.alarms_of(fault)) + [outcome]
}

fn status(bench: Bench) {
  if verdict.first_flaw(bench.design) is some(flaw) {
    ui.text(wording.explain_flaw(bench.design, flaw))
  } else {
    ui.text("Every fault has its own alarms. Press Enter to launch.", style: look.good)
  }

  if bench.refusal is some(refusal) {
    ui.text(wording.explain_refusal(refusal), style: look.warning)
  } else if bench.nudge is some(nudge) {
    ui.text(wording.explain_nudge(nudge, bench.is_star_at_stake()), style: look.accent)
  }
}
