// Chooses the screen to show, and handles the keys that aren't about one screen's own content.
import extra/term_ui as ui
import ./app { App }
import ./bench_view
import ./look
import ./menu_view

// Every screen is laid out for this size, and is centered in a larger terminal.
const width = 80
const height = 24

// This runs again after every key or timer, so the state changes only inside a handler.
pub fn show(edit app: App) {
  ui.with_size((columns, rows) => {
    if columns < width or rows < height { return ask_for_room() }
    ui.column(height: :fill, padding: ((columns - width) / 2, (rows - height) / 2), () => {
      ui.column(width: :fixed(width), height: :fixed(height), () => show_screen(edit app))
    })
  })
}

fn ask_for_room() {
  ui.text("Please make the terminal at least {width} by {height}, or press q to quit.")
  if ui.is_pressed(:char('q')) { ui.quit() }
}

fn show_screen(edit app: App) {
  match app.screen {
    :menu => menu_view.show(edit app)
    :bench => show_bench(edit app)
  }

  if ui.is_pressed(:char('q')) { ui.quit() }
}

fn show_bench(edit app: App) {
  mission = app.mission()
  look.title_bar("Mission {app.current + 1}: {mission.title}")
  bench_view.show(edit app.bench(), mission.briefing)
  if ui.is_pressed(:escape) { app.screen = :menu }
}
