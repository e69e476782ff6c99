// A key typed with Alt does nothing, and Esc by itself still counts. These tests send keys as a
// terminal does, and most run the real main.
import tasks
import server/scenarios
import ./main
import ./support/game { Game }
import ./support/places { Place, places_except }
import ./support/player {
  Player, alt, backspace, enter, escape, every_key_with_alt, to_a_first_nudge,
}

test "a key typed with Alt in the message box costs neither the draft, the table nor the star"
    with scenarios {
  scenarios.run(main.main, autostart: false, () => {
    var game = Game.start()
    bench = game.send(to_a_first_nudge)
    expect bench.contains("2 changes from a win. Look at bit 3. (n again: the wire, for a ☆)")

    box = game.send("mHi Dad")
    expect box.contains("Hi Dad") and box.contains(" 6/60")
    for key in ["n", "c", "1", "u", enter, "b", backspace] { expect game.send(alt(key)) == box }
    expect game.send(" once").contains("11/60")
    expect game.send(enter) == bench

    verdict = game.send("3j3{enter}{enter}")
    expect verdict.contains("Received  Hi Dad once ") and verdict.contains("all 30 words")
    expect game.send(escape).contains("★ won")
  })
}

test "Esc closes the message box, and a key that comes a moment later is a key of its own"
    with scenarios {
  scenarios.run(main.main, autostart: false, () => {
    var game = Game.start()
    bench = game.send(to_a_first_nudge)
    _ = game.send("mHi Dad")
    expect game.send(escape) == bench
    expect game.send("c").contains("Wires: 0")
    expect game.send("m").contains(" 0/60")
  })
}

test "no key typed with Alt changes any screen or box, or ends the game" with scenarios {
  // A flight changes the screen by itself, so it's left to the next test.
  place = each(places_except([:flight]))
  (columns, rows) = each((80, 24), (40, 10))
  scenarios.run(main.main, autostart: false, () => {
    var game = Game.start()
    expect game.send(to_a_first_nudge).contains("Wires: 2")
    whole = game.send(place.keys)
    expect whole.contains(place.shown)

    before = game.resize(columns, rows)
    keys_that_act = every_key_with_alt().filter(key => game.send(key) != before)
    expect keys_that_act == []
    expect game.resize(80, 24) == whole
  })
}

test "no key typed with Alt changes what the screen doesn't show, or a flight that's under way" {
  var player = Player.new()
  _ = player.press(to_a_first_nudge)
  _ = each(Place.all).visit(edit player)
  for key in every_key_with_alt() {
    before = copy player.app
    _ = player.send(key)
    expect player.app == before and not player.session.has_quit()
    expect player.keyboard == Keyboard.new()
  }
}

// Whether the message box is still open after an Esc, and then this key so much later.
fn counts_as_alt(wait: Duration, key: Str) -> Bool {
  var game = Game.start()
  _ = game.send(to_a_first_nudge + "m")
  game.process.type_text(escape)
  _ = tasks.sleep(wait)
  game.send(key).contains("Your message")
}

test "an Esc counts as Alt for about 50 ms" with scenarios {
  key = each("c", escape)
  scenarios.run(main.main, autostart: false, () => {
    expect counts_as_alt(45ms, key) and not counts_as_alt(55ms, key)
  })
}
