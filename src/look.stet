// The styles and small pieces that the screens share. No meaning is carried by color alone.
import extra/term_ui as ui
import extra/tui { Run, Style }
import ./design { Alarms, is_sounding }
import ./memory { Cell }
import ./rules { Rules }

pub const plain = Style {}
pub const faint = Style { dim: true }
pub const strong = Style { bold: true }
pub const accent = Style { color: :cyan, bold: true }
pub const solar_panel = Style { color: :blue }
pub const good = Style { color: :green }
pub const bad = Style { color: :red, bold: true }
pub const warning = Style { color: :yellow, bold: true }

pub fn run(text: Str, style: Style = plain) -> Run { Run { text, style } }

pub fn line(take runs: List<Run>) { ui.styled_text(runs, wraps: false) }

pub fn title_bar(title: Str, note: Str = "") {
  ui.row(padding: (1, 0), () => {
    ui.label(title, style: accent, width: :fill)
    ui.label(note, style: good)
  })
}

// Lists pairs of a key and what it does. A tight bar has one space between pairs, and not two.
pub fn key_bar(keys: [(Str, Str)], is_tight: Bool = false) {
  gap = if is_tight { "" } else { " " }
  line(keys.flat_map(((key, action)) => [run(" {key}", accent), run(" {action}{gap}", faint)]))
}

// A lamp for each check, which shows its letter if its alarm is sounding.
pub fn lamps(rules: Rules, alarms: Alarms) -> List<Run> {
  List.filled_by(rules.checks, check => {
    if is_sounding(alarms, check) {
      run(Cell.check_bit(check).label(), warning)
    } else {
      run("·", faint)
    }
  })
}
