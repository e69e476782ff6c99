// Ctrl-C closes the message box, and quits without asking anywhere else.
import server/scenarios
import ./main
import ./support/game { Game }
import ./support/layout { box_on }
import ./support/places { places_except }
import ./support/player { Player, ctrl_c, enter, escape, screen_after, to_a_first_nudge }
import ./support/tables { winner }

test "outside the message box, Ctrl-C quits at once" {
  var player = Player.at(1)

  // The box mustn't keep the key once it has been closed.
  _ = player.press(each("1", "1m{enter}"))
  _ = each(places_except([:message_box])).visit(edit player)
  player.session.resize(each((80, 24), (40, 10)))
  _ = player.press(ctrl_c)
  expect player.session.has_quit()
}

test "Ctrl-C isn't a success, and doesn't ask, though there may be work to lose" with scenarios {
  keys = each("", "{enter}1", "{enter}1c")
  scenarios.run(main.main, autostart: false, () => {
    game = Game.start()
    expect game.status_after(keys + ctrl_c) == 130
    expect not game.has_ever_shown("Leave the summer school?")
  })
}

test "Ctrl-C drops a first draft" { expect box_on(screen_after("mabc{ctrl_c}m")) == ("", "0/60") }

test "Ctrl-C closes the message box, and costs no table, win or message" with scenarios {
  scenarios.run(main.main, autostart: false, () => {
    var game = Game.start()
    _ = game.send("{enter}{winner}{enter}{enter}")
    _ = game.send(escape)
    bench = game.send("mHi{enter}")
    expect bench.contains("Wires: 4") and bench.contains("★ won")
    expect game.send("m Dad").contains(" 6/60")
    expect game.send(ctrl_c) == bench

    box = game.send("m")
    expect box.contains("│  Hi  ") and box.contains(" 2/60")
    expect game.send(ctrl_c) == bench
    expect game.status_after(ctrl_c) == 130
  })
}

test "Ctrl-C closes the message box in a terminal that's too small, but quits from the tip"
    with scenarios {
  scenarios.run(main.main, autostart: false, () => {
    var game = Game.start()
    bench = game.send(to_a_first_nudge)
    _ = game.send("mHi Dad")
    _ = game.resize(40, 10)
    _ = game.send(ctrl_c)
    expect game.resize(80, 24) == bench
    expect game.send("t").contains("Your instructor says")
    expect game.status_after(ctrl_c) == 130
  })
}
