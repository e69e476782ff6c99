// The terms of a puzzle: the size of its table, the faults to guard against and the wiring limits.
import ./memory { Bit, Cell, Check, Fault, max_bits, max_checks }

pub type BitCount = Int where 1 <= it <= max_bits
pub type CheckCount = Int where 1 <= it <= max_checks

// A place in the table, where a wire can join a check to a data bit.
pub data Slot { check: Check, bit: Bit }

pub data Rules {
  bits: BitCount,
  checks: CheckCount,
  has_failing_checks: Bool = false,
  has_double_flips: Bool = false,
  max_wires: Size? = none,
  max_wires_per_check: Size? = none,
}

pub fn Rules.has_slot(self, slot: Slot) -> Bool { slot.check < @checks and slot.bit < @bits }

pub fn Rules.data_cells(self) -> List<Cell> {
  List.filled_by(@bits, bit => Cell.data_bit(Bit(bit)))
}

pub fn Rules.check_cells(self) -> List<Cell> {
  List.filled_by(@checks, check => Cell.check_bit(Check(check)))
}

// The cells that radiation can reach, in the order in which they lie side by side in memory.
pub fn Rules.exposed_cells(self) -> List<Cell> {
  if @has_failing_checks { @data_cells() + @check_cells() } else { @data_cells() }
}

// The faults that a design has to tell apart.
pub fn Rules.faults(self) -> List<Fault> {
  cells = @exposed_cells()
  var faults = cells.map(cell => Fault.single(cell))
  if @has_double_flips {
    for at in 1..cells.size { faults.push(:double(cells[at - 1], cells[at])) }
  }

  faults
}
