// A message's trip through the satellite's memory. It's cut into words, the listed faults strike
// them in turn, and the player's design repairs what it can.
part proofs/flight

import ./design { Design }
import ./memory { Cell, Fault, Word }
import ./repair { a_loser_is_ruined, a_winner_repairs, damage_ignores_the_data, data_differs }
import ./rules { BitCount, Rules }
import ./verdict { Flaw, wins }

// What happened to one word.
pub data Passage { stored: Word, fault: Fault, struck: Word, repaired: Word }

pub type Flight {
  pub readonly design: Design,
  pub readonly message: Text,
  pub readonly passages: List<Passage>,
}
  // The words hold the whole message, and there are no more of them than it needs.
  claim @passages.size == (@message.size * 8).ceil_div(@design.rules.bits)
  claim every at in 0..@message.size * 8 {
    word_bit(@passages[at / @design.rules.bits].stored, at % @design.rules.bits)
      == message_bit(@message, at)
  }

  // The listed faults strike in turn, and each repair is made from the struck word alone.
  claim every position, passage in @passages {
    is_true_passage(@design, first_turn(@design, @message) + position, passage)
  }

spec fn is_true_passage(design: Design, turn: Int, passage: Passage) -> Bool {
  faults = design.rules.faults()
  passage.stored == repair.store(design, u8.wrap(passage.stored))
    and passage.fault == faults[turn % faults.size]
    and passage.struck == passage.stored ^ passage.fault.flips()
    and passage.repaired == repair.repair(design, passage.struck)
}

spec fn word_bit(word: Word, bit: Int) -> Bool { 0 <= bit < 8 and ((word >> bit) & 1) == 1 }

spec fn letter_bit(letter: u8, bit: Int) -> Bool {
  0 <= bit < 8 and ((letter >> (7 - bit)) & 1) == 1
}

spec fn message_bit(message: [u8], at: Int) -> Bool {
  0 <= at < message.size * 8 and letter_bit(message[at / 8], at % 8)
}

pub fn Flight.new(design: Design, message: Str) -> Flight {
  claim result.design == design and result.message == message

  faults = design.rules.faults()
  first = first_turn(design, message)
  var passages = List<Passage>()
  for position, value in cut_into_words(message, design.rules.bits) {
    stored = repair.store(design, value)
    fault = faults[(first + position) % faults.size]
    struck = stored ^ fault.flips()
    passages.push(Passage { stored, fault, struck, repaired: repair.repair(design, struck) })
  }

  Flight { design, message, passages }
}

// The position of the listed fault that strikes the first word. That's 0, unless the message would
// end before the design's flaw had garbled it. The flaw's victim then strikes first.
fn first_turn(design: Design, message: Str) -> Size {
  flaw = verdict.first_flaw(design) else return 0
  turn = design.rules.faults().find(flaw.victim()) else panic("a flaw is about listed faults")
  if is_garbled_at(design, flaw.victim(), turn, message.size) { 0 } else { turn }
}

// Whether a message of this size is left with a wrong bit when `fault` strikes one of its words.
fn is_garbled_at(design: Design, fault: Fault, position: Size, message_size: Size) -> Bool {
  claim result == any bit in 0..design.rules.bits {
    word_bit(repair.repair(design, fault.flips()), bit)
      and position * design.rules.bits + bit < message_size * 8
  }

  // The repair leaves the same bits wrong whatever was stored, so a word of zeros shows which.
  damage = repair.repair(design, fault.flips())
  bits = design.rules.bits
  for bit in 0..bits {
    if Cell.data_bit(bit).is_set_in(damage) and position * bits + bit < message_size * 8 {
      return true
    }
  }

  false
}

// Each letter's highest bit goes first, and the last word is filled up with zeros.
fn cut_into_words(message: [u8], bits: BitCount) -> List<u8> {
  claim result.size == (message.size * 8).ceil_div(bits)
  claim every at in 0..message.size * 8 {
    word_bit(result[at / bits], at % bits) == message_bit(message, at)
  }

  var words = List.filled((message.size * 8).ceil_div(bits), u8(0))
  for at in 0..message.size * 8 {
    invariant every other in 0..message.size * 8 {
      word_bit(words[other / bits], other % bits) == (other < at and message_bit(message, other))
    }

    if (message[at / 8] & (u8(0x80) >> (at % 8))) != 0 { words[at / bits] |= u8(1) << (at % bits) }
  }

  words
}

// The letters that the first `word_count` words complete, as they are at one stage of the trip.
pub fn Flight.letters(self, word_count: Size, stage: fn(Passage) -> Word) -> List<u8> {
  claim result.size == min(word_count * @design.rules.bits / 8, @message.size)
  claim every at in 0..result.size * 8 {
    message_bit(result, at)
      == word_bit(stage(@passages[at / @design.rules.bits]), at % @design.rules.bits)
  }

  bits = @design.rules.bits
  var letters = List.filled(min(word_count * bits / 8, @message.size), u8(0))
  for at in 0..letters.size * 8 {
    invariant every other in 0..letters.size * 8 {
      message_bit(letters, other)
        == (other < at and word_bit(stage(@passages[other / bits]), other % bits))
    }

    if Cell.data_bit(at % bits).is_set_in(stage(@passages[at / bits])) {
      letters[at / 8] |= u8(0x80) >> (at % 8)
    }
  }

  letters
}

pub fn Flight.received(self) -> List<u8> {
  claim result.size == @message.size
  claim every at in 0..@message.size * 8 {
    message_bit(result, at)
      == word_bit(@passages[at / @design.rules.bits].repaired, at % @design.rules.bits)
  }

  @letters(@passages.size, passage => passage.repaired)
}

pub fn Flight.garbled_count(self) -> Size {
  claim result == range_list(0, @message.size).count(at => @received()[at] != @message[at])
  claim (result == 0) == (@received() == @message.bytes)

  var count = 0
  for at, letter in @received() {
    if letter != @message[at] { count += 1 }
  }

  count
}

// Whether every listed fault gets to strike a word that's full of the message.
pub fn meets_every_fault(rules: Rules, message: Str) -> Bool {
  message.size * 8 >= rules.faults().size * rules.bits
}

// The results that README.md cites. The lemmas behind them are in proofs/flight.stet.

// A winning design brings any message home unchanged.
pub proof fn a_winners_message_survives(flight: Flight) {
  require wins(flight.design)

  claim flight.received() == flight.message.bytes

  prove every passage in flight.passages { passage.repaired == passage.stored } by {
    a_winner_repairs(flight.design, u8.wrap(passage.stored), passage.fault)
  }

  same_bits_same_message(flight.received(), flight.message)
}

// A winner's flight, and any that's long enough, begin with the first listed fault.
pub proof fn most_flights_begin_at_the_first_fault(flight: Flight) {
  require wins(flight.design) or meets_every_fault(flight.design.rules, flight.message)

  claim every position, passage in flight.passages {
    passage.fault == flight.design.rules.faults()[position % flight.design.rules.faults().size]
  }

  most_first_turns_are_zero(flight.design, flight.message)
}

// A rejected design garbles any message, even one of a single letter.
pub proof fn a_losers_message_is_garbled(flight: Flight) {
  require not wins(flight.design), flight.message.size > 0

  claim flight.received() != flight.message.bytes

  if verdict.first_flaw(flight.design) is some(flaw) { the_victim_garbles(flight, flaw) }
}
