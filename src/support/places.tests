// Every screen and box, for the tests of a key that has to do the same thing in all of them.
import ./player { Player, enter, escape }

// `keys` lead there from the wiring screen, once the player has some work there but no winning
// table. `shown` is then on the screen.
pub table Place | keys: Text    | shown: Str {
  wiring        | ""            | "Parity checks"
  menu          | escape        | "Missions: 0 of 10 won"
  flight        | enter         | "Enter skip ahead"
  verdict       | enter + enter | "DESIGN REJECTED"
  help          | "?"           | "How to play"
  tip           | "t"           | "Your instructor says"
  solution      | "ts"          | "One solution"
  quit_question | "q"           | "Leave the summer school?"
  message_box   | "mHi Dad"     | "Your message"
}

pub fn places_except(left_out: [Place]) -> List<Place> {
  Place.all.filter(place => not left_out.has(place))
}

// Takes the player there from the wiring screen, and returns what's shown.
pub fn Place.visit(self, edit player: Player) -> Text {
  screen = player.press(@keys)
  expect screen.contains(@shown)
  screen
}
