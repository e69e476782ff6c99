// The terms of a puzzle: the size of its table, the faults to guard against and the wiring limits.
import ./memory { Bit, Cell, Check, Fault, max_bits, max_checks }

pub type BitCount = Int where 1 <= it <= max_bits
pub type CheckCount = Int where 1 <= it <= max_checks

// A place in the table, where a wire can join a check to a data bit.
pub data Slot { check: Check, bit: Bit }

pub data Rules {
  bits: BitCount,
  checks: CheckCount,
  has_failing_checks: Bool = false,
  has_double_flips: Bool = false,
  max_wires: Size? = none,
  max_wires_per_check: Size? = none,
}

pub fn Rules.has_slot(self, slot: Slot) -> Bool { slot.check < @checks and slot.bit < @bits }

pub fn Rules.data_cells(self) -> List<Cell> {
  List.filled_by(@bits, bit => Cell.data_bit(Bit(bit)))
}

pub fn Rules.check_cells(self) -> List<Cell> {
  List.filled_by(@checks, check => Cell.check_bit(Check(check)))
}

// The cells that radiation can reach, in the order in which they lie side by side in memory.
pub fn Rules.exposed_cells(self) -> List<Cell> {
  if @has_failing_checks { @data_cells() + @check_cells() } else { @data_cells() }
}

// Radiation can reach every data bit, and the check bits too if they can fail.
pub spec fn Rules.is_exposed(self, cell: Cell) -> Bool {
  match cell {
    :data_bit(bit) => bit < @bits
    :check_bit(check) => @has_failing_checks and check < @checks
  }
}

// Whether `second` lies right after `first` in memory.
pub spec fn Rules.are_neighbors(self, first: Cell, second: Cell) -> Bool {
  match (first, second) {
    (:data_bit(bit), :data_bit(next)) => next == bit + 1
    (:data_bit(bit), :check_bit(check)) => bit == @bits - 1 and check == 0
    (:check_bit(check), :check_bit(next)) => next == check + 1
    (:check_bit(_), :data_bit(_)) => false
  }
}

pub spec fn Rules.can_suffer(self, fault: Fault) -> Bool {
  match fault {
    :single(cell) => @is_exposed(cell)
    :double(first, second) => @has_double_flips
      and @is_exposed(first)
      and @is_exposed(second)
      and @are_neighbors(first, second)
  }
}

// The faults that a design has to tell apart.
pub fn Rules.faults(self) -> List<Fault> {
  // It lists every fault that can happen and no other, once each.
  claim every fault: Fault { result.has(fault) == @can_suffer(fault) }
  claim every later in 0..result.size {
    every earlier in 0..later { result[earlier] != result[later] }
  }

  claim 1 <= result.size < 2 * (@bits + @checks)

  cells = @exposed_cells()
  var faults = cells.map(cell => Fault.single(cell))
  if @has_double_flips {
    for at in 1..cells.size { faults.push(:double(cells[at - 1], cells[at])) }
  }

  faults
}
