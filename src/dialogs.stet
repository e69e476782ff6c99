// The boxes that open over a screen. Each handles its own keys, and the screen behind it gets none.
import extra/term_ui as ui
import ./app { App, Dialog }
import ./bench_view
import ./look
import ./message_view

const price_of_help = "The tip and a first n are free. Before you've won, a second n or the "
  + "solution costs the mission's ★, and a win then earns a ☆."

const how_to_play = [
  "Each row of the table is a check, and each column is a bit of data. A wire (●) makes a check "
    + "watch a bit. The check's alarm sounds when an odd number of the bits it watches have flipped.",
  "Below the table is every fault that the mission can suffer. 3 is a flip of bit 3, 3+4 flips two "
    + "neighbors, and B is a flip of the bit that check B keeps for itself.",
  "Beside each fault are its alarms, so A·C means that A and C sound. \"missed\" means that none do, "
    + "and \"= 2\" that fault 2 sounds the same ones. Make every fault \"ok\", and launch.",
  "Move with the arrows or h j k l. Space toggles a wire, and 1 to 8 toggle that bit in the "
    + "cursor's row. m lets you type your own message for launches to send, and q quits.",
  "Stuck? n says how far you are from a win, and which bit to look at. A second n names the wire. "
    + price_of_help,
]

pub fn show(edit app: App, dialog: Dialog) {
  // No key in the message box touches a table, an undo step, a nudge or a star, launches or quits.
  claim if dialog is :message {
    app.benches == old app.benches and app.screen == old app.screen and ui.quit never called
  }

  claim app.outbox.message == old app.outbox.message
    or (dialog is :message and ui.is_pressed(key: :enter) returned true)

  ui.dialog(dialog.name, dialog.title, width: :fixed(dialog.width), () => {
    ui.column(gap: 1, padding: (1, 0), () => match dialog {
      :help => help(edit app)
      :tip => tip(edit app)
      :solution => solution(edit app)
      :quit => confirm_quit(edit app)
      :message => message_view.show(edit app)
    })
  })
}

// The keys of a box that has nothing to type in.
fn handle_enter_and_q(edit app: App) {
  if ui.is_pressed(:enter) { app.dialog = none }
  if ui.is_pressed(:char('q')) { request_quit(edit app) }
}

// Quits at once, unless that would lose the player's work.
pub fn request_quit(edit app: App) {
  // Work in any mission, chosen or not, brings up the question and is all still there.
  claim app.benches == old app.benches
  claim if (old app.benches).any(bench => bench.has_work()) {
    ui.quit never called and app.dialog == :quit
  } else {
    ui.quit called
  }

  if app.has_work() { app.dialog = :quit } else { ui.quit() }
}

fn confirm_quit(edit app: App) {
  ui.text("Your designs and wins aren't saved.")
  look.key_bar([("y", "quit"), ("Esc", "stay")])
  if ui.is_pressed(:char('y')) { ui.quit() }
  handle_enter_and_q(edit app)
}

fn help(edit app: App) {
  for paragraph in how_to_play { ui.text(paragraph) }
  look.key_bar([("Esc", "close")])
  handle_enter_and_q(edit app)
}

fn tip(edit app: App) {
  ui.text(app.mission().tip)
  ui.text(price_of_help, style: look.warning)
  look.key_bar([("s", "show a solution"), ("Esc", "close")])
  if ui.is_pressed(:char('s')) { app.show_solution() }
  handle_enter_and_q(edit app)
}

fn solution(edit app: App) {
  ui.column(() => bench_view.wiring_table(app.mission().solution(), none))
  look.key_bar([("Esc", "close")])
  handle_enter_and_q(edit app)
}
