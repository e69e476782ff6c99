// A word of the satellite's memory, and the faults that radiation can cause in it.

pub const max_bits = 8
pub const max_checks = 5

pub type Bit = Int where 0 <= it < max_bits
pub type Check = Int where 0 <= it < max_checks

// The data bits are in the low byte of a word, and the check bits are above them.
pub type Word = u16

// One bit of memory. It holds either data or the parity that a check has stored.
pub type Cell = data_bit(Bit) | check_bit(Check)

// The word in which only this cell is set.
pub fn Cell.mask(self) -> Word {
  match self {
    :data_bit(bit) => u16(1) << bit
    :check_bit(check) => u16(1) << (max_bits + check)
  }
}

pub fn Cell.is_set_in(self, word: Word) -> Bool { (word & @mask()) != 0 }

// The player knows data bits as 1, 2, 3 and checks as A, B, C.
pub fn Cell.label(self) -> Text {
  match self {
    :data_bit(bit) => "{bit + 1}"
    :check_bit(check) => "{Char(u8('A' + check))}"
  }
}

pub type Fault = single(Cell) | double(Cell, Cell)

// The word in which the cells that this fault flips are set.
pub fn Fault.flips(self) -> Word {
  match self {
    :single(cell) => cell.mask()
    :double(first, second) => first.mask() ^ second.mask()
  }
}

pub fn Fault.label(self) -> Text {
  match self {
    :single(cell) => cell.label()
    :double(first, second) => "{first.label()}+{second.label()}"
  }
}
