// The message box: what opens it, what it shows and what its keys do.
import extra/tui
import ./support/layout { Part, box_on }
import ./support/places { places_except }
import ./support/player {
  Player, backspace, ctrl_c, down, enter, escape, greeting, left, screen_after,
}
import ./support/tables { winner }

// What the box shows after these keys, in mission 1.
fn box_after(keys: Str) -> (Text, Text) { box_on(screen_after(keys)) }

test box_after {
  "m"                           => ("", "0/60")
  "m\x7f"                       => ("", "0/60")
  "m  a  Z~"                    => ("  a  Z~", "7/60")
  "mabc\x7f\x08d"               => ("ad", "2/60")
  "maé★\t\x1b[D\x1b[3~\x01b"    => ("ab", "2/60")
  "m\x1b[200~q é\r\n1\x1b[201~" => ("q 1", "3/60")
  "mabc\x1bm"                   => ("", "0/60")
  "m a  b \rm"                  => ("a  b", "4/60")
  "mabc\r\x1bj\rm"              => ("abc", "3/60")
}

test "each printable character goes on the end, and does nothing else" {
  character = Char(u8(each(32..127)))
  var player = Player.at(1)
  before = player.press("1n")
  expect box_on(player.press("m<{character}>")) == ("<{character}>", "3/60")
  expect player.press(each(enter, escape)) == before and not player.session.has_quit()
}

test "the game's keys are only letters in the box" {
  var player = Player.at(1)
  _ = player.wire("A, B")
  before = player.press("n")
  after = player.press("mq nn 123 cut? hjkl s y m{enter}")
  expect after == before and not player.session.has_quit()
  expect after.contains("2 changes from a win. Look at bit 3. (n again: the wire, for a ☆)")
  expect box_on(player.press("m")) == ("q nn 123 cut? hjkl s y m", "24/60")
}

test "a message stops at 60 characters, and all of them show" {
  digits = "0123456789"
  expect box_after("mé" + digits.repeat(7)) == (digits.repeat(6), "60/60")
  expect box_after("m\x1b[200~{digits.repeat(7)}\x1b[201~") == (digits.repeat(6), "60/60")
  expect box_after("m{digits.repeat(7)}{backspace}!") == (digits.repeat(5) + "012345678!", "60/60")
}

test "Enter drops the spaces at the ends, and Esc drops the changes" {
  var player = Player.at(1)
  bench = player.press("")
  expect box_on(player.press("m{backspace}  {greeting}  ")) == ("  {greeting}", "33/60")
  expect player.press(enter) == bench
  expect box_on(player.press("m")) == (greeting, "29/60")
  expect box_on(player.press(backspace.repeat(5))) == ("Hello, Mom! I'm in orbit", "24/60")
  expect player.press(escape) == bench
  expect box_on(player.press("m")) == (greeting, "29/60")
}

test "a message isn't an undo step, or work that q asks about" {
  var player = Player.at(1)
  expect box_on(player.press("m{greeting}{enter}um")) == (greeting, "29/60")

  _ = player.press("{escape}q")
  expect player.session.has_quit()
}

test "m opens nothing on the menu, in a flight or in a dialog" {
  var player = Player.at(1)
  _ = player.press(each("1", "1c"))
  screen = each(places_except([:wiring, :message_box])).visit(edit player)
  before = copy player.app
  expect player.press("m") == screen and player.app == before
}

fn every_named_key() -> List<tui.Key> {
  keys: List<tui.Key> = [
    :enter,
    :tab,
    :backspace,
    :escape,
    :up,
    :down,
    :left,
    :right,
    :home,
    :end,
    :page_up,
    :page_down,
    :insert,
    :delete,
  ]

  characters = List.filled_by(95, at => tui.Key.char(Char(u8(' ' + at))))
  keys + characters + List.filled_by(12, at => tui.Key.function(at + 1))
}

test "no key in the box, with any modifiers, ends the game or changes anything behind the box" {
  mods = each(tui.Mods.all)
  var player = Player.at(1)
  _ = player.press("{winner}{enter}{escape}2nmHi Dad")
  before = copy player.app
  player.session.resize(each((80, 24), (40, 10), (0, 0)))
  for key in every_named_key() {
    player.app = before
    _ = player.press("")
    player.session.send_event(:key(key, mods))
    _ = player.press("")
    _ = player.press_after(100ms, "")
    expect not player.session.has_quit()
    expect player.app.screen is :bench and player.app.benches == before.benches
  }
}

type Choices = List<u8> where it.size <= 90

test "after any keys, the box agrees with a plain model, and the game is as it was" (
  choices: Choices,
) {
  var player = Player.at(1), kept = "", draft = ""
  bench = player.press("{winner}{enter}{escape}2n")
  before = copy player.app.benches
  _ = player.press("m")
  for choice in choices {
    key = match choice % 128 {
      0..=3 => enter
      4 => escape
      5 => ctrl_c
      6..=13 => backspace
      14..=17 => ["é", "\t", left, down][choice % 4]
      18..=31 | 127 => " "
      else => "{Char(choice % 128)}"
    }

    if key == enter or key == escape or key == ctrl_c {
      expect player.press(key) == bench
      if key == enter { kept = draft.trim_chars(" ") }
      draft = copy kept
      expect box_on(player.press("m")) == (kept, "{kept.size}/60")
    } else {
      if key == backspace {
        _ = draft.pop()
      } else if key.size == 1 and key != "\t" and draft.size < 60 {
        draft.add(key)
      }

      expect box_on(player.press(key)) == (draft.trim_end(), "{draft.size}/60")
    }

    expect player.app.outbox.message == kept and player.app.benches == before
  }
}

test "every wiring screen and the help mention m, with nothing cut off" {
  var player = Player.at(each(1..=10))
  expect Part.message_hint.text(player.press("")) == "m send a message of your own"

  help = player.press("?")
  expect Part.help_box.text(help).contains("m lets you type your own message")

  rows = Part.help_box.rows(help)
  expect rows[0].contains("How to play") and rows.last() == "Esc close"
}
