import ./design { Design }
import ./rules { Rules }

// The message takes 6 words.
fn playback_of(picture: Str) -> Playback {
  Playback.new(Flight.new(Design.from_picture(Rules { bits: 3, checks: 2 }, picture), "HI"), 0s)
}

test "the words arrive one at a time, and the newest is on view" {
  var playback = playback_of("x.x .xx")
  for word in 0..5 {
    expect playback.inspected == word and not playback.is_over()
    playback.advance(word * 100ms)
  }

  expect playback.inspected == 5 and playback.is_over()

  playback.inspect(1)
  expect playback.inspected == 0
}

test "a rejected design's flight ends on a word that its flaw ruined" {
  (picture, position) = each(("... ...", 0), ("x.. .x.", 2), ("xx. ..x", 1))
  var playback = playback_of(picture)
  playback.finish()
  expect playback.inspected == position
  expect playback.passage().repaired != playback.passage().stored
}

test "a flight of one word ends as it begins, and holds its verdict from then" {
  playback = Playback.new(Flight.new(Design.new(Rules { bits: 8, checks: 2 }), "!"), 7s)
  expect playback.is_over()
  expect playback.holds_verdict(7.5s) and not playback.holds_verdict(7.501s)
}
