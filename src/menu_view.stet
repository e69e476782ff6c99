// The opening screen, which lists the missions.
import extra/term_ui as ui
import extra/tui { Style }
import ./app { App }
import ./bench { Star }
import ./look { line, run, solar_panel }
import ./missions { missions }
import ./wording

pub fn show(edit app: App) {
  banner()
  ui.panel("Missions: {app.won_count()} of {missions.size} won", padding: (1, 0), () => {
    ui.label("{"".pad_end(31)}Bits Checks  Complications", style: look.faint)
    for position in 0..missions.size { mission_row(app, position) }
  })

  if app.benches.any(bench => bench.star == :hollow) {
    ui.label("  {Star.hollow.label()}: a nudge named a wire, or the solution was shown")
  }

  if app.won_count() == missions.size {
    ui.label("★ Every message came home. You've graduated! ★", style: look.warning, align: :center)
  }

  ui.spacer()
  look.key_bar([("↑↓", "choose"), ("Enter", "start"), ("?", "how to play"), ("q", "quit")])
  if ui.is_pressed(:up) or ui.is_pressed(:char('k')) { app.move_choice(-1) }
  if ui.is_pressed(:down) or ui.is_pressed(:char('j')) { app.move_choice(1) }
  if ui.is_pressed(:enter) or ui.is_pressed(:char(' ')) { app.screen = :bench }
}

fn banner() {
  ui.row(gap: 3, padding: (2, 1), () => {
    ui.column(width: :fixed(29), () => {
      line([
        run("  .      *    ", look.faint),
        run("o", look.warning),
        run("        .", look.faint),
      ])
      line([run("┌─┬─┬─┬─┐", solar_panel), run("  ╭──┴──╮  "), run("┌─┬─┬─┬─┐", solar_panel)])
      line([
        run("├─┼─┼─┼─┤", solar_panel),
        run("══╡"),
        run("10110", look.good),
        run("╞══"),
        run("├─┼─┼─┼─┤", solar_panel),
      ])
      line([run("└─┴─┴─┴─┘", solar_panel), run("  ╰──┬──╯  "), run("└─┴─┴─┴─┘", solar_panel)])
      line([run("     *      ", look.faint), run("╭─┴─╮"), run("     .    *", look.faint)])
    })

    ui.column(width: :fill, gap: 1, () => {
      ui.label("GUARD THE SATELLITE'S BITS", style: look.accent)
      ui.text(
        "Welcome to aerospace summer school. Radiation flips bits up there. Design the checks that find and repair them."
      )
    })
  })
}

fn mission_row(app: App, position: Size) {
  mission = missions[position]
  is_chosen = position == app.current
  pointer = if is_chosen { ">" } else { " " }
  star = app.benches[position].star?.mark else " "
  number = "{position + 1}".pad_start(2)
  size = " {mission.rules.bits}     {mission.rules.checks}     "
  ui.label(
    "{pointer}{number} {star}  {mission.title.pad_end(24)}{size}{wording.complications(mission.rules)}",
    style: Style { reverse: is_chosen },
  )
}
