// Chooses the screen to show. It handles Esc, q and ?, which work on every screen. It also has the
// wiring screen's Enter, t and m and the flight's Enter, since those need the whole App, and
// bench_view and flight_view are given only their own part of it.
import extra/term_ui as ui
import ./app { App }
import ./bench_view
import ./dialogs
import ./flight_view
import ./keyboard { Keyboard }
import ./look
import ./menu_view
import ./message_view

// Every screen is laid out for this size, and is centered in a larger terminal.
const width = 80
const height = 24

// This runs again after every key or timer, so the state changes only inside a handler.
pub fn show(edit app: App, edit keyboard: Keyboard) {
  claim app.outbox.message == old app.outbox.message
    or (dialogs.show(dialog: :message) called and ui.is_pressed(key: :enter) returned true)

  keyboard.drop_alt_keys()
  is_escape_pressed = keyboard.take_escape()
  ui.with_size((columns, rows) => {
    has_room = columns >= width and rows >= height
    if is_escape_pressed and (has_room or app.dialog is not none) { app.go_back() }
    if not has_room { return ask_for_room(app) }
    ui.column(height: :fill, padding: ((columns - width) / 2, (rows - height) / 2), () => {
      ui.column(width: :fixed(width), height: :fixed(height), () => show_screen(edit app))
    })
  })

  if ui.is_pressed(:char('q')) { dialogs.request_quit(edit app) }
  if app.dialog is some(dialog) { dialogs.show(edit app, dialog) }
}

fn ask_for_room(app: App) {
  way_out = if message_view.takes_every_letter(app) { "" } else { ", or press q to quit" }
  ui.text("Please make the terminal at least {width} by {height}{way_out}.")
}

fn show_screen(edit app: App) {
  // Only the message box can change the message.
  claim app.outbox.message == old app.outbox.message

  match app.screen {
    :menu => menu_view.show(edit app)
    :bench => show_bench(edit app)
    :flight(_) => show_flight(edit app)
  }

  if ui.is_pressed(:char('?')) { app.dialog = :help }
}

fn mission_title(app: App) {
  // During a flight, the star would give the ending away.
  note = if app.screen is :bench and app.bench().star is some(star) { star.label() } else { "" }
  look.title_bar("Mission {app.current + 1}: {app.mission().title}", note)
}

fn show_bench(edit app: App) {
  mission_title(app)
  briefing = app.mission().briefing
  bench_view.show(edit app.bench(), briefing)
  if ui.is_pressed(:enter) { app.launch(ui.elapsed()) }
  if ui.is_pressed(:char('t')) { app.dialog = :tip }
  if ui.is_pressed(:char('m')) { app.open_message_box() }
}

fn show_flight(edit app: App) {
  mission_title(app)
  :flight(playback) = edit app.screen else panic("only a flight is shown as one")
  flight_view.show(edit playback)
  if ui.is_pressed(:enter) { app.skip_or_continue(ui.elapsed()) }
}
