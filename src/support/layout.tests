// Where things are on a screen of 80 by 24, and how a test reads them.
import extra/tui { Frame, Style }

// A part begins at `top` and `left`, which count from 0, and ends before `bottom` and `right`.
pub table Part     | top: Size | bottom: Size | left: Size | right: Size {
  // On the menu.
  menu_title       | 7         | 8            | 0          | 80
  mission_list     | 9         | 19           | 0          | 80
  star_legend      | 20        | 21           | 0          | 80
  // On the wiring screen.
  title_bar        | 0         | 1            | 0          | 80
  wiring_panel     | 2         | 10           | 0          | 38
  briefing         | 2         | 9            | 38         | 80
  message_hint     | 9         | 10           | 38         | 80
  fault_title      | 11        | 12           | 0          | 80
  fault_list       | 12        | 19           | 0          | 80
  status           | 20        | 23           | 0          | 80
  key_bar          | 23        | 24           | 0          | 80
  // In a flight.
  beam             | 3         | 4            | 0          | 80
  stored_message   | 7         | 8            | 0          | 80
  struck_message   | 8         | 9            | 0          | 80
  received_message | 9         | 10           | 0          | 80
  garble_marks     | 10        | 11           | 0          | 80
  word_title       | 12        | 13           | 0          | 80
  word_cells       | 13        | 14           | 0          | 80
  word_stages      | 14        | 17           | 0          | 80
  outcome          | 18        | 23           | 0          | 80
  // In the boxes. A tip's and a solution's height depend on the mission.
  help_box         | 0         | 23           | 4          | 76
  tip_box          | 0         | 24           | 12         | 68
  solution_box     | 0         | 24           | 19         | 61
  message_title    | 8         | 9            | 6          | 74
  draft            | 12        | 13           | 9          | 70
  message_keys     | 14        | 15           | 6          | 74
}

// The part's rows, just as they're drawn.
pub fn Part.lines(self, screen: Str) -> List<Text> {
  screen.lines()[@top..@bottom].map(row => {
    row.pad_end(@right).char_list()[@left..@right].map(character => "{character}").join("")
  })
}

// The part's rows, without their borders or padding.
pub fn Part.rows(self, screen: Str) -> List<Text> { @lines(screen).map(row => tidied(row)) }

// All of the part's text, as one line.
pub fn Part.text(self, screen: Str) -> Text { unwrapped(@rows(screen)) }

// For each row that the part is on, the text in a wanted style, without its spaces.
pub fn Part.styled(self, frame: Frame, is_wanted: fn(Style) -> Bool) -> List<Text> {
  text_in(frame, is_wanted)[@top..@bottom].map(row => row.replace(" ", ""))
}

// The draft and its length, as the message box shows them.
pub fn box_on(screen: Str) -> (Text, Text) {
  expect Part.message_title.text(screen).contains(" Your message ")
  length = Part.message_keys.text(screen).trim_prefix("Enter keep Esc cancel ")
  (Part.draft.lines(screen)[0].trim_end(), length)
}

// For each row of the screen, the text in a wanted style.
pub fn text_in(frame: Frame, is_wanted: fn(Style) -> Bool) -> List<Text> {
  frame.runs().map(row => row.filter(run => is_wanted(run.style)).map(run => run.text).join(""))
}

// A paragraph that may be wrapped over these rows.
pub fn unwrapped(rows: [Text]) -> Text { rows.filter(row => not row.is_empty()).join(" ") }

fn tidied(row: Str) -> Text { row.replace("│", " ").words().list().join(" ") }
