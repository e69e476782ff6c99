// Keeps every key that's typed with Alt from the game, and tells Esc by itself from Alt.
import extra/term_ui as ui

// A terminal sends Alt and a key as Esc and that key. The library joins the two, except that it
// reports Alt-Esc as two plain Escs, one right behind the other. So an Esc is held back for this
// long, and is dropped along with any key that's already behind it.
pub const escape_delay = 1ms

// Returns true once for each Esc that's pressed by itself. `ui.is_pressed` never sees an Esc.
pub fn is_escape_pressed(edit is_escape_held: Bool) -> Bool {
  ui.intercept_keys(event => {
    has_alt = is_escape_held or (event is :key(_, mods) and mods.has_alt)
    is_escape_held = not has_alt and event is :key(:escape, :plain)
    has_alt or is_escape_held
  })

  is_pressed = is_escape_held and ui.after("escape", escape_delay)
  if is_pressed { is_escape_held = false }
  is_pressed
}
