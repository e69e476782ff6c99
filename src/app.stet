// The state of the whole game. This module knows nothing about the screen.
import ./bench { Bench }
import ./flight { Flight }
import ./missions { Mission, missions, no_missions_message_is_empty }
import ./outbox { Outbox }
import ./playback { Playback }
import ./verdict { wins }

pub type Screen = menu | bench | flight(Playback)

pub table Dialog | title: Str                 | width: Size {
  help           | "How to play"              | 72
  tip            | "Your instructor says"     | 56
  solution       | "One solution"             | 42
  quit           | "Leave the summer school?" | 50
  message        | "Your message"             | 68
}

// There's a bench for each mission, and `current` is the position of the one that's chosen.
pub type App {
  pub readonly benches: List<Bench>,
  pub readonly current: Size = 0,
  pub screen: Screen = :menu,
  pub dialog: Dialog? = none,
  pub outbox: Outbox = Outbox.new(),
}
  claim @current < @benches.size == missions.size

  // Each bench has its own mission's faults and wiring limits.
  claim every position, bench in @benches {
    position < missions.size and bench.design.rules == missions[position].rules
  }

pub fn App.new() -> App {
  App { benches: missions.map(mission => Bench.new(mission.rules)) }
}

pub fn App.mission(self) -> read Mission { missions[@current] }

pub fn App.bench(self) -> edit Bench { @benches[@current] }

// Chooses a later or an earlier mission, and wraps around at the ends of the list.
pub fn App.move_choice(edit self, steps: Int) {
  @current = (@current + steps).floor_mod(missions.size)
}

pub fn App.won_count(self) -> Size { @benches.count(bench => bench.winner is not none) }

// Nothing is saved, so this is what quitting would lose.
pub fn App.has_work(self) -> Bool { @benches.any(bench => bench.has_work()) }

// Closes the dialog, or if there's none, goes from a flight to its table or from there to the menu.
pub fn App.go_back(edit self) {
  // It costs no table, undo step, nudge, star or message, and a dialog closes onto the same screen.
  claim @benches == old @benches and @outbox == old @outbox and @dialog is none
  claim if old @dialog is not none { @screen == old @screen }

  if @dialog is not none {
    @dialog = none
  } else {
    @screen = if @screen is :flight(_) { :bench } else { :menu }
  }
}

pub fn App.show_solution(edit self) {
  // It's help with this mission, and with no other.
  claim @dialog == :solution and @current == old @current and @bench().is_helped
  claim every position in 0..missions.size {
    position == @current or @benches[position] == (old @benches)[position]
  }

  @bench().record_help()
  @dialog = :solution
}

fn App.message_to_send(self) -> Str {
  if @outbox.message.is_empty() { @mission().message } else { @outbox.message }
}

pub fn App.open_message_box(edit self) {
  claim @dialog == :message and @benches == old @benches
  claim @outbox.message == old @outbox.message and @outbox.draft == @outbox.message

  @outbox.start_draft()
  @dialog = :message
}

pub fn App.launch(edit self, now: Duration) {
  spec launched = (old self).bench().design
  spec own_message = old @outbox.message
  spec message = if own_message == "" { missions[old @current].message } else { own_message }

  claim never panics

  // It's this bench's design that flies, and the message survives exactly if that wins.
  claim @screen is :flight(playback)
    and playback.flight.design == launched
    and playback.flight.message == message
    and (playback.flight.received() == message.bytes) == wins(launched)

  // A flight of one word is over at once, and has ended by itself.
  claim @screen is :flight(begun)
    and begun.ended_at == if begun.is_over() { some(now) } else { none }

  // A win goes to this mission, and to no other.
  claim @current == old @current and @bench().design == launched
  claim @bench().winner == if wins(launched) { some(launched) } else { (old self).bench().winner }
  claim every position in 0..missions.size {
    position == @current or @benches[position] == (old @benches)[position]
  }

  @bench().submit()
  trip = Flight.new(@bench().design, @message_to_send())

  // A rejected design can't get lucky, since the message isn't empty.
  proof no_missions_message_is_empty()
  prove if wins(trip.design) { trip.received() == trip.message.bytes } by {
    flight.a_winners_message_survives(trip)
  }

  prove if not wins(trip.design) { trip.received() != trip.message.bytes } by {
    flight.a_losers_message_is_garbled(trip)
  }

  @screen = :flight(Playback.new(trip, now))
}

// Skips to the verdict, or moves on from it unless it has only just appeared by itself.
pub fn App.skip_or_continue(edit self, now: Duration) {
  // Within half a second of a flight's own ending, nothing at all changes. Otherwise a verdict is
  // left at once, and a flight is skipped to a verdict that has no wait.
  claim if old @screen is :flight(before) {
    if before.ended_at is some(ending) and now - ending <= 500ms {
      self == old self
    } else if before.is_over() {
      @screen is not :flight(_)
    } else {
      @screen is :flight(skipped) and skipped.is_over() and skipped.ended_at is none
    }
  }

  // No Enter, early or late, costs a table, an undo step or a win.
  claim @benches == old @benches

  :flight(playback) = edit @screen else panic("only a flight can be skipped")
  if not playback.is_over() { return playback.finish() }
  if not playback.holds_verdict(now) { @continue_after_flight() }
}

// A rejected design goes back to the bench. A win leads to the next mission, or after the last one
// to the menu.
fn App.continue_after_flight(edit self) {
  if verdict.first_flaw(@bench().design) is not none {
    @screen = :bench
  } else if @current + 1 < missions.size {
    @current += 1
    @screen = :bench
  } else {
    @screen = :menu
  }
}
