// What's inside the box in which the student types a message.
import extra/term_ui as ui
import extra/tui { Style }
import ./look { line, run }
import ./outbox { Outbox, max_length }

// Returns true when the draft has just been kept.
pub fn show(edit outbox: Outbox) -> Bool {
  claim outbox.message == old outbox.message or ui.is_pressed(key: :enter) returned true

  ui.text("Every launch will send this. Leave it empty, and each mission sends its own.")
  line([run(outbox.draft, look.strong), run(" ", Style { reverse: true })])
  ui.row(() => {
    look.key_bar([("Enter", "keep"), ("Esc", "cancel")])
    ui.label("{outbox.draft.size}/{max_length}", align: :right, width: :fill)
  })

  ui.on_event(event => {
    match event {
      :key(:char(character), :plain) => outbox.add(character)
      :paste(text) => for character in text.chars { outbox.add(character) }
      // Some terminals send Ctrl-H for Backspace.
      :key(:backspace, :plain) | :key(:char('h'), :ctrl) => outbox.erase()
      else => return false
    }

    true
  })

  is_kept = ui.is_pressed(:enter)
  if is_kept { outbox.keep_draft() }
  is_kept
}
