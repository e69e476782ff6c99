// How much of a flight the player has seen, and which word is under inspection.
import ./flight { Flight, Passage }
import ./verdict

// How long the verdict stays, whatever Enter does, after a flight ends by itself.
const verdict_hold = 500ms

// The flight has at least one word, and the first has arrived from the start.
pub type Playback {
  pub readonly flight: Flight,
  pub readonly arrived: Size = 1,
  pub readonly inspected: Size = 0,
  // When the last word arrived by itself, as a time since the game began. A skip doesn't set it.
  pub readonly ended_at: Duration? = none,
}
  // The word on view is one that has arrived.
  claim @inspected < @arrived <= @flight.passages.size

  // Only a flight that's over can have ended by itself.
  claim @ended_at is none or @is_over()

  // Watching a flight doesn't change how it went.
  claim every method { @flight == old @flight }

pub fn Playback.new(take flight: Flight, now: Duration) -> Playback {
  require flight.passages.size > 0

  // A flight of one word ends by itself as it begins.
  claim result.ended_at == if result.is_over() { some(now) } else { none }

  ended_at = if flight.passages.size == 1 { some(now) } else { none }
  Playback { flight, ended_at }
}

pub fn Playback.is_over(self) -> Bool { @arrived == @flight.passages.size }

pub fn Playback.passage(self) -> Passage { @flight.passages[@inspected] }

// An Enter at this time was probably meant to skip the flight, and came just too late.
pub fn Playback.holds_verdict(self, now: Duration) -> Bool {
  @ended_at is some(ending) and now - ending <= verdict_hold
}

// Lets the next word arrive.
pub fn Playback.advance(edit self, now: Duration) {
  claim @ended_at == if @is_over() { some(now) } else { none }

  if @arrived + 1 >= @flight.passages.size {
    @finish()
    @ended_at = now
    return
  }

  @inspected = @arrived
  @arrived += 1
}

// Lets all the words arrive. If the design has a flaw, a word that it ruined is left on view.
pub fn Playback.finish(edit self) {
  @arrived = @flight.passages.size
  flaw = verdict.first_flaw(@flight.design)
  ruined =
    @flight.passages.find_where(passage => flaw is some(found) and passage.fault == found.victim())
  @inspected = ruined else @arrived - 1
}

// Looks at a later or an earlier word, and wraps around at the ends of those that have arrived.
pub fn Playback.inspect(edit self, steps: Int) {
  claim @ended_at == old @ended_at

  @inspected = (@inspected + steps).floor_mod(@arrived)
}
