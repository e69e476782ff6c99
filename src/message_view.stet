// The box in which the student types a message: what it shows, and what each key does there.
import extra/term_ui as ui
import extra/tui { Style }
import ./app { App }
import ./look { line, run }
import ./outbox { max_length }

pub fn show(edit app: App) {
  claim app.outbox.message == old app.outbox.message or ui.is_pressed(key: :enter) returned true

  ui.text("Every launch will send this. Leave it empty, and each mission sends its own.")
  line([run(app.outbox.draft, look.strong), run(" ", Style { reverse: true })])
  ui.row(() => {
    look.key_bar([("Enter", "keep"), ("Esc", "cancel")])
    ui.label("{app.outbox.draft.size}/{max_length}", align: :right, width: :fill)
  })

  handle_keys(edit app)
}

// While the box is open, none of the game's shortcuts work, and even q is only a letter.
pub fn takes_every_letter(app: App) -> Bool { app.dialog == :message }

// These are all of the box's keys, apart from Esc, which closes any box by `App.go_back`.
fn handle_keys(edit app: App) {
  if ui.is_pressed(:enter) {
    app.outbox.keep_draft()
    app.dialog = none
  }

  ui.on_event(event => {
    match event {
      :key(:char(character), :plain) => app.outbox.add(character)
      :paste(text) => for character in text.chars { app.outbox.add(character) }
      // Some terminals send Ctrl-H for Backspace.
      :key(:backspace, :plain) | :key(:char('h'), :ctrl) => app.outbox.erase()
      // Ctrl-C cancels, as Esc does. The library would quit if it weren't taken here.
      :key(:char('c'), :ctrl) => app.dialog = none
      else => return false
    }

    true
  })
}
