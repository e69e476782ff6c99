// Keeps every key that's typed with Alt from the game, and tells Esc by itself from Alt.
import extra/term_ui as ui

// A terminal sends Alt and a key as Esc and that key. The library joins the two, except that it
// reports Alt-Esc as two plain Escs, one right behind the other. So an Esc is held back for this
// long, and is dropped along with any key that's already behind it.
pub const escape_delay = 1ms

pub type Keyboard {
  // An Esc has arrived, and may yet turn out to be Alt.
  is_escape_held: Bool = false,
}

pub fn Keyboard.new() -> Keyboard { Keyboard {} }

// Takes each key with Alt before any screen or box can see it. It holds each Esc back too, so
// `ui.is_pressed` never sees one.
pub fn Keyboard.drop_alt_keys(edit self) {
  ui.intercept_keys(event => {
    has_alt = @is_escape_held or (event is :key(_, mods) and mods.has_alt)
    @is_escape_held = not has_alt and event is :key(:escape, :plain)
    has_alt or @is_escape_held
  })
}

// Hands over the Esc that's held, once no key has followed it. Returns true once for each.
pub fn Keyboard.take_escape(edit self) -> Bool {
  is_alone = @is_escape_held and ui.after("escape", escape_delay)
  if is_alone { @is_escape_held = false }
  is_alone
}
