// The lemmas that lead from single bits to whole messages.
part of flight

proof fn a_wrong_word_garbles(flight: Flight, position: Int) {
  require 0 <= position < flight.passages.size
  require (position + 1) * flight.design.rules.bits <= flight.message.size * 8
  require data_differs(
    flight.design,
    flight.passages[position].repaired,
    flight.passages[position].stored,
  )

  claim flight.received() != flight.message.bytes

  bits = flight.design.rules.bits
  passage = flight.passages[position]
  some_bit_differs(flight.design, passage.repaired, passage.stored)
  if range_list(0, bits)
        .first_where(bit => word_bit(passage.repaired, bit) != word_bit(passage.stored, bit))
      is some(bit) {
    at = position * bits + bit
    prove at / bits == position and at % bits == bit by { cases bits }
    prove message_bit(flight.received(), at) != message_bit(flight.message, at)
  }
}

proof fn some_bit_differs(design: Design, a: Word, b: Word) {
  require data_differs(design, a, b)

  claim any bit in 0..8 {
    bit < design.rules.bits and word_bit(a, bit) != word_bit(b, bit)
  }
}

proof fn same_bits_same_message(a: [u8], b: [u8]) {
  require a.size == b.size, every at in 0..a.size * 8 { message_bit(a, at) == message_bit(b, at) }

  claim a == b

  prove every at in 0..a.size { a[at] == b[at] } by {
    prove every bit in 0..8 { letter_bit(a[at], bit) == letter_bit(b[at], bit) }
  }
}
