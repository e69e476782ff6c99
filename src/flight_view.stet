// The screen that follows a launch: the message as it arrives, one word up close, and the verdict.
import extra/term_ui as ui
import extra/tui { Run, Style }
import ./flight { Flight, Passage }
import ./look { line, run }
import ./memory { Word }
import ./playback { Playback }
import ./repair
import ./rules { Rules }
import ./verdict
import ./wording

// A flight takes about this long, however many words it has.
const flight_time = 4s

// How many bits fit between the satellite and the ground.
const beam_length = 52

pub fn show(edit playback: Playback) {
  downlink(playback)
  message_panel(playback)
  word_panel(playback)
  ui.column(height: :fill, padding: (1, 0), () => if playback.is_over() {
    outcome(playback.flight)
  })

  if playback.is_over() {
    look.key_bar([("←→", "inspect words"), ("Enter", "continue"), ("Esc", "back to the table")])
    if ui.is_pressed(:left) or ui.is_pressed(:char('h')) { playback.inspect(-1) }
    if ui.is_pressed(:right) or ui.is_pressed(:char('l')) { playback.inspect(1) }
  } else {
    look.key_bar([("Enter", "skip ahead"), ("Esc", "back to the table")])
    if ui.every("word", flight_time / playback.flight.passages.size) {
      playback.advance(ui.elapsed())
    }
  }
}

fn downlink(playback: Playback) {
  gap = " ".repeat(beam_length + 2)
  ui.column(padding: (1, 1), () => {
    line([run("┌┬┬┐ ╭─┴─╮ ┌┬┬┐", look.solar_panel), run("{gap} .-~-.")])
    line([run("├┼┼┤═╡ ● ╞═├┼┼┤ ", look.solar_panel)] + beam(playback) + [run(" (Earth)")])
    line([run("└┴┴┘ ╰───╯ └┴┴┘", look.solar_panel), run("{gap} '-~-'")])
  })
}

// The bits that have left the satellite, newest first, with a ! for each that's wrong.
fn beam(playback: Playback) -> List<Run> {
  var marks = List<Run>()
  for passage in reverse playback.flight.passages[..playback.arrived] {
    for cell in reverse playback.flight.design.rules.data_cells() {
      is_wrong = cell.is_set_in(passage.repaired ^ passage.stored)
      marks.push(
        if is_wrong {
          run("!", look.bad)
        } else {
          run(digit(cell.is_set_in(passage.repaired)), look.good)
        }
      )
    }
  }

  marks.grow_to(beam_length, run(" "))
  marks.truncate(beam_length)
  marks
}

fn digit(is_set: Bool) -> Str {
  if is_set { "1" } else { "0" }
}

fn message_panel(playback: Playback) {
  message = playback.flight.message
  struck = playback.flight.letters(playback.arrived, passage => passage.struck)
  repaired = playback.flight.letters(playback.arrived, passage => passage.repaired)
  ui.panel("Message", padding: (1, 0), () => {
    line([heading("Stored"), run(message)])
    line([heading("Struck")] + struck.map(letter => run(printable(letter), look.faint)))

    var letters: List<Run> = [heading("Received")], marks: List<Run> = [heading("")]
    for at, letter in repaired {
      is_right = letter == message[at]
      letters.push(run(printable(letter), if is_right { look.good } else { look.bad }))
      marks.push(run(if is_right { " " } else { "^" }, look.bad))
    }

    line(letters)
    line(marks)
  })
}

fn heading(title: Str) -> Run { run(title.pad_end(10), look.faint) }

fn printable(letter: u8) -> Text {
  if letter is ' '..='~' { "{Char(letter)}" } else { "▒" }
}

fn word_panel(playback: Playback) {
  design = playback.flight.design
  passage = playback.passage()
  alarms = wording.alarm_names(design.alarms(passage.struck))
  title = "Word {playback.inspected + 1} of {playback.flight.passages.size}"
  ui.panel(title, padding: (1, 0), () => {
    cells = design.rules.data_cells() + design.rules.check_cells()
    line([heading("")] + cells.map(cell => run("{cell.label()} ", look.faint)))
    word_row("Stored", design.rules, passage.stored, passage, "")
    word_row(
      "Struck",
      design.rules,
      passage.struck,
      passage,
      "fault {passage.fault.label()} sounds {alarms}",
    )
    word_row("Repaired", design.rules, passage.repaired, passage, repair_note(playback))
  })
}

// The bits that differ from those that were stored stand out.
fn word_row(title: Str, rules: Rules, word: Word, passage: Passage, note: Str) {
  var runs: List<Run> = [heading(title)]
  for cell in rules.data_cells() + rules.check_cells() {
    is_wrong = cell.is_set_in(word ^ passage.stored)
    style = if is_wrong { Style { ..look.bad, reverse: true } } else { look.plain }
    runs.append([run(digit(cell.is_set_in(word)), style), run(" ")])
  }

  // In the widest table, the longest note fills the row to its last column.
  line(runs + [run(note)])
}

fn repair_note(playback: Playback) -> Text {
  passage = playback.passage()
  blamed = repair.diagnose(playback.flight.design, passage.struck)
    else return "nothing is noticed, so the damage stays"
  if blamed == passage.fault {
    "fault {blamed.label()} is blamed, and undone"
  } else {
    "fault {blamed.label()} is blamed by mistake"
  }
}

fn outcome(flight: Flight) {
  if verdict.first_flaw(flight.design) is some(flaw) {
    garbled = flight.garbled_count().with_noun("letter", "letters")
    ui.text("DESIGN REJECTED. The message arrived with {garbled} garbled.", style: look.bad)
    ui.text(wording.explain_flaw(flight.design, flaw))
  } else {
    ui.text("MISSION WON. The message survived.", style: Style { ..look.good, bold: true })
    ui.text(match flight.passages.size {
      1 => "Radiation struck the only word, and your checks repaired it."
      count => "Radiation struck all {count} words, and your checks repaired every one."
    })
  }
}
