// A message's trip through the satellite's memory. It's cut into words, the listed faults strike
// them in turn, and the player's design repairs what it can.
import ./design { Design }
import ./memory { Cell, Fault, Word }
import ./repair

// What happened to one word.
pub data Passage { stored: Word, fault: Fault, struck: Word, repaired: Word }

pub type Flight {
  pub readonly design: Design,
  pub readonly message: Text,
  pub readonly passages: List<Passage>,
}

pub fn Flight.new(design: Design, message: Str) -> Flight {
  faults = design.rules.faults()
  var passages = List<Passage>()
  for position, value in cut_into_words(message, design.rules.bits) {
    stored = repair.store(design, value)
    fault = faults[position % faults.size]
    struck = stored ^ fault.flips()
    passages.push(Passage { stored, fault, struck, repaired: repair.repair(design, struck) })
  }

  Flight { design, message, passages }
}

// Each letter's highest bit goes first, and the last word is filled up with zeros.
fn cut_into_words(message: [u8], bits: Int) -> List<u8> {
  var words = List.filled((message.size * 8).ceil_div(bits), u8(0))
  for at in 0..message.size * 8 {
    if (message[at / 8] & (u8(0x80) >> (at % 8))) != 0 { words[at / bits] |= u8(1) << (at % bits) }
  }

  words
}

// The letters that the first `word_count` words complete, as they are at one stage of the trip.
pub fn Flight.letters(self, word_count: Size, stage: fn(Passage) -> Word) -> List<u8> {
  bits = @design.rules.bits
  var letters = List.filled(min(word_count * bits / 8, @message.size), u8(0))
  for at in 0..letters.size * 8 {
    if Cell.data_bit(at % bits).is_set_in(stage(@passages[at / bits])) {
      letters[at / 8] |= u8(0x80) >> (at % 8)
    }
  }

  letters
}

pub fn Flight.received(self) -> List<u8> { @letters(@passages.size, passage => passage.repaired) }

pub fn Flight.garbled_count(self) -> Size {
  var count = 0
  for at, letter in @received() {
    if letter != @message[at] { count += 1 }
  }

  count
}
